// Looks at the page as a player would, who can scroll up and down but not sideways.
const all = selector => [...document.querySelectorAll(selector)].filter(it => it.checkVisibility())
const nameOf = element => element.ariaLabel ?? element.textContent.trim()
const texts = selector => all(selector).map(it => it.textContent)

// The dialog that's on top, or else the whole page.
const front = () => all("dialog").at(-1) ?? document.documentElement
const inFront = selector => all(selector).filter(it => front().contains(it))
const controls = () => inFront("button, label, summary")

const pause = milliseconds => new Promise(resolve => setTimeout(resolve, milliseconds))

async function waitFor(what, find) {
  for (let tries = 0; tries < 3000; tries++) {
    const found = find()
    if (found) return found
    await pause(10)
  }

  throw new Error(`the page never had ${what}`)
}

// Presses the controls that have these names or ids, each once it's there.
async function press(...names) {
  for (const name of names) {
    const isWanted = control => nameOf(control) === name || control.id === name
    const control = await waitFor(name, () => controls().find(isWanted))
    control.click()
    await pause(0)
  }
}

// Scrolls from the top to the bottom, a little at a time.
function* scrolling() {
  const scroller = front().querySelector(":scope > .floor") ?? front()
  const end = scroller.scrollHeight - scroller.clientHeight
  for (let top = 0; top < end + 12; top += 12) yield (scroller.scrollTop = top)
}

function linesOf(text) {
  const range = new Range()
  range.selectNodeContents(text)
  return [...range.getClientRects()]
}

// Whether all of the box is in the window, with nothing over its middle half.
function isClear(element, box) {
  if (box.top < -1 || box.bottom > innerHeight + 1) return false
  return [0.25, 0.5, 0.75].every(part => element.contains(
    document.elementFromPoint(box.left + part * box.width, box.top + part * box.height)
  ))
}

// The controls and the lines of the coach's message that no scrolling brings into the clear.
function outOfReach() {
  let left = [
    ...controls().map(it => [it, () => it.getBoundingClientRect()]),
    ...inFront("#coach").flatMap(it => linesOf(it).map((_, i) => [it, () => linesOf(it)[i]])),
  ]
  for (const _ of scrolling()) left = left.filter(([it, measure]) => !isClear(it, measure()))
  return left.map(([it]) => nameOf(it))
}

// Whatever sticks out of the side of the window, its dialog, the desk or its own button.
function cutOff() {
  const sticksOut = (box, left, right) => box.left < left - 0.5 || box.right > right + 0.5
  const isOffScreen = it =>
    sticksOut(it.getBoundingClientRect(), 0, document.documentElement.clientWidth)
  const spills = it => {
    const { left, right } = it.getBoundingClientRect()
    return linesOf(it).some(line => sticksOut(line, left, right))
  }

  return [
    ...inFront("button, label, p, h1, h2, h3").filter(isOffScreen).map(nameOf),
    ...inFront(".desk button, .replays button, .tag").filter(spills).map(nameOf),
    ...all("html, dialog, .floor, .desk")
      .filter(it => it.scrollWidth > it.clientWidth)
      .map(it => `<${it.localName} class="${it.className}">`),
  ]
}

// Every place where these controls can be, as the player scrolls.
function placesOf(names) {
  const wanted = controls().filter(it => names.includes(nameOf(it)))
  if (wanted.length !== names.length) throw new Error(`the page lacks one of ${names}`)
  return [...scrolling().flatMap(() => wanted.map(it => [nameOf(it), it.getBoundingClientRect()]))]
    .filter(([_, box]) => box.bottom > 0 && box.top < innerHeight)
}

// Opens a dialog and closes it. Gives those of the controls that its Close could have been over.
async function underClose(opener, names) {
  await press(opener)
  const closes = placesOf(["Close"])
  await press("Close")
  const overlap = (a, b) =>
    a.left < b.right && b.left < a.right && a.top < b.bottom && b.top < a.bottom
  return placesOf(names)
    .filter(([_, box]) => closes.some(([_, close]) => overlap(box, close)))
    .map(([name]) => name)
}

function narrowerThan(width, selector) {
  return inFront(selector).filter(it => it.getBoundingClientRect().width < width).map(nameOf)
}

// Where an element is on the page, with a margin for what's drawn around it, once all is quiet.
async function frameOf(selector, margin) {
  await waitFor("quiet", () => all(".ringing, .singing, .calling").length === 0)
  const box = all(selector)[0].getBoundingClientRect()
  const [x, y] = [box.x + scrollX - margin, box.y + scrollY - margin].map(Math.round)
  const [width, height] = [box.width, box.height].map(size => Math.round(size + 2 * margin))
  return { x, y, width, height, scale: 1 }
}

// Each pixel's relative luminance, as WCAG defines it, in a PNG that's in base64.
async function luminances(picture) {
  const bytes = Uint8Array.from(atob(picture), letter => letter.charCodeAt(0))
  const image = await createImageBitmap(new Blob([bytes]))
  const canvas = new OffscreenCanvas(image.width, image.height).getContext("2d")
  canvas.drawImage(image, 0, 0)
  const { data } = canvas.getImageData(0, 0, image.width, image.height)
  const linear = i => (data[i] <= 10 ? data[i] / 3294.6 : ((data[i] / 255 + 0.055) / 1.055) ** 2.4)
  return Float32Array.from({ length: data.length / 4 }, (_, pixel) =>
    0.2126 * linear(4 * pixel) + 0.7152 * linear(4 * pixel + 1) + 0.0722 * linear(4 * pixel + 2)
  )
}

// How many pixels differ between two pictures by a contrast of more than `ratio`.
async function pixelsApart(one, other, ratio) {
  const [a, b] = [await luminances(one), await luminances(other)]
  if (a.length !== b.length) throw new Error("the pictures' sizes differ")
  const contrast = (x, y) => (Math.max(x, y) + 0.05) / (Math.min(x, y) + 0.05)
  return a.filter((_, i) => contrast(a[i], b[i]) > ratio).length
}

// Hides all of the page that isn't in a dialog, or shows it again.
function hideSong(isHidden) {
  document.querySelector(".page").style.visibility = isHidden ? "hidden" : ""
  for (const dialog of all("dialog")) dialog.style.visibility = "visible"
}
