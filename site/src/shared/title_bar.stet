// The top of a dialog: whatever it's given, and then Close.
import icons { Icon }

// Close has to stay at the top right. Written clues is at the page's top left and Hint is lower
// down, so a second click where Close was costs no star. test/windows.py checks that.
pub view TitleBar(on.close, children: view(), ...header) {
  <header ...>
    children()
    <button class="ghost icon" aria-label="Close" on.click={on.close()}>
      <Icon name={icons.x}/>
    </button>
  </header>
}
