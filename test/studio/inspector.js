// Looks at the page as a player would, who can scroll up and down but not sideways.
const all = selector => [...document.querySelectorAll(selector)].filter(it => it.checkVisibility())
const nameOf = element => element.ariaLabel ?? element.textContent.trim()

// The dialog that's on top, or else the whole page.
const front = () => all("dialog").at(-1) ?? document.documentElement
const inFront = selector => all(selector).filter(it => front().contains(it))
const controls = () => inFront("button, label, summary")

// Presses the control that has this name or id, once it's there.
async function press(name) {
  for (let tries = 0; tries < 3000; tries++) {
    const control = controls().find(it => nameOf(it) === name || it.id === name)
    control?.click()
    await new Promise(resolve => setTimeout(resolve, control ? 0 : 10))
    if (control) return
  }

  throw new Error(`the page has no ${name}`)
}

// Scrolls from the top to the bottom, a little at a time.
function* scrolling() {
  const scroller = front().querySelector(":scope > .floor") ?? front()
  const end = scroller.scrollHeight - scroller.clientHeight
  for (let top = 0; top < end + 12; top += 12) yield (scroller.scrollTop = top)
}

function linesOf(text) {
  const range = new Range()
  range.selectNodeContents(text)
  return [...range.getClientRects()]
}

// Whether all of the box is in the window, with nothing over its middle half.
function isClear(element, box) {
  if (box.top < -1 || box.bottom > innerHeight + 1) return false
  return [0.25, 0.5, 0.75].every(part => element.contains(
    document.elementFromPoint(box.left + part * box.width, box.top + part * box.height)
  ))
}

// The controls and the lines of the coach's message that no scrolling brings into the clear.
function outOfReach() {
  let left = [
    ...controls().map(it => [it, () => it.getBoundingClientRect()]),
    ...inFront("#coach").flatMap(it => linesOf(it).map((_, i) => [it, () => linesOf(it)[i]])),
  ]
  for (const _ of scrolling()) left = left.filter(([it, measure]) => !isClear(it, measure()))
  return left.map(([it]) => nameOf(it))
}

// Every place where these controls can be, as the player scrolls.
function placesOf(names) {
  const wanted = controls().filter(it => names.includes(nameOf(it)))
  if (wanted.length !== names.length) throw new Error(`the page lacks one of ${names}`)
  return [...scrolling().flatMap(() => wanted.map(it => [nameOf(it), it.getBoundingClientRect()]))]
    .filter(([_, box]) => box.bottom > 0 && box.top < innerHeight)
}

// Opens a dialog and closes it. Gives those of the controls that its Close could have been over.
async function underClose(opener, names) {
  await press(opener)
  const closes = placesOf(["Close"])
  await press("Close")
  const overlap = (a, b) =>
    a.left < b.right && b.left < a.right && a.top < b.bottom && b.top < a.bottom
  return placesOf(names)
    .filter(([_, box]) => closes.some(([_, close]) => overlap(box, close)))
    .map(([name]) => name)
}

function narrowerThan(width, selector) {
  return inFront(selector).filter(it => it.getBoundingClientRect().width < width).map(nameOf)
}
