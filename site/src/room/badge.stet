// The mark that Check puts on the corner of a note or a whistle.
import icons { Icon }
import ./round { Mark }

table icon_for(mark: Mark) -> icons.Drawing {
  :right  => icons.check
  :wrong  => icons.x
  :missed => icons.circle
}

pub view Badge(mark: Mark) {
  <span class="mark mark-{mark.name}" role="img" aria-label={mark.name}>
    <Icon name={icon_for(mark)} class="shape"/>
  </span>
}
