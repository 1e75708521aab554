// The drawings of a bell, a bird and a whistle's step, which both a song and the room show.
import icons
import ./scale { Step }

// A button whose bell or bird moves while it's calling, in the same way whatever the sound is.
pub view Caller(is_calling: Bool, children: view(), ...button) {
  <button class="plain" class.calling={is_calling} ...>children()</button>
}

pub view BellPicture() {
  <svg viewBox="0 0 60 60" aria-hidden="true">
    <g class="swing">
      <path class="cord" d="M 30 0 V 14"/>
      <circle class="clapper" cx="30" cy="52" r="5"/>
      <path
        class="brass"
        d="M 30 12 C 42 12 44 22 45 32 C 46 40 49 43 52 46 Q 53 50 49 50 H 11 Q 7 50 8 46 C 11 43 14 40 15 32 C 16 22 18 12 30 12 Z"
      />
      <path class="band" d="M 12.5 43 H 47.5"/>
      <path class="shine" d="M 25 18 Q 20.5 22 20 32"/>
    </g>
    <path class="waves" d="M 7 20 Q 2 27 3 35 M 53 20 Q 58 27 57 35"/>
  </svg>
}

pub view BirdPicture() {
  <svg viewBox="0 0 76 60" aria-hidden="true">
    <path class="legs" d="M 34 50 V 60 M 42 50 V 60"/>
    <g class="puff">
      <path class="dark-feathers" d="M 24 38 L 3 43 L 5 49 L 27 47 Z"/>
      <circle class="breast" cx="38" cy="33" r="20"/>
      <path class="back" d="M 24 19 C 15 28 17 40 20 45 C 32 46 40 37 38 25 Z"/>
      <path class="wing-bar" d="M 22 37 Q 28 38 32 33"/>
      <path
        class="dark-feathers"
        d="M 23.5 19 A 20 20 0 0 1 57.5 29 Q 50 33 45 28 Q 33 27 23.5 19 Z"
      />
      <circle class="eye" cx="48" cy="22" r="2"/>
      <path class="beak upper" d="M 55 21 L 64 25.5 L 56.5 26 Z"/>
      <path class="beak lower" d="M 56.5 25.5 L 64 25.5 L 57 29.5 Z"/>
    </g>
    <path class="waves" d="M 68 20 Q 71 25 68 30 M 72 16 Q 77 25 72 34"/>
  </svg>
}

pub table arrow_for(step: Step) -> icons.Drawing {
  :higher => icons.move_up_right
  :lower  => icons.move_down_right
  :same   => icons.move_right
}
