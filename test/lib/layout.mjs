// Runs in the page, and lists whatever a person couldn't read or reach on the screen that's on top.
export function layoutFaults() {
  const faults = []
  const page = document.documentElement
  const dialog = [...document.querySelectorAll("dialog[open]")].at(-1)
  const screen = dialog ?? document.body
  const isShown = element => element.checkVisibility() && element.getBoundingClientRect().width > 1
  const all = selector => [...screen.querySelectorAll(selector)].filter(isShown)
  const nameOf = node => `"${(node.ariaLabel ?? node.textContent).slice(0, 30)}"`
  const isWithin = (box, outer) => box.left > outer.left - 1 && box.right < outer.right + 1

  // Lines of text may share a little, since their boxes are taller than their letters.
  const overlap = (one, other) =>
    Math.min(one.right, other.right) - Math.max(one.left, other.left) > 1
    && Math.min(one.bottom, other.bottom) - Math.max(one.top, other.top) > Math.min(one.height, other.height) / 4

  for (const element of [page, screen, ...all("*")]) {
    element.scrollTop = 0
    const { overflowX, overflowY } = getComputedStyle(element)
    if (element.matches("input, svg") || (element !== page && overflowX === "visible")) continue
    if (element.scrollWidth > element.clientWidth) faults.push(`${element.localName} is too wide`)

    // On a phone, the page behind a dialog is held still.
    const isBehind = dialog && element === page
    if (/hidden|clip/.test(overflowY) && !isBehind && element.scrollHeight > element.clientHeight + 1) {
      faults.push(`${nameOf(element)} is cut off below`)
    }
  }

  const lines = []
  for (const walker = document.createTreeWalker(screen, NodeFilter.SHOW_TEXT); walker.nextNode();) {
    const range = new Range()
    range.selectNode(walker.currentNode)
    if (!isShown(walker.currentNode.parentElement)) continue
    for (const box of range.getClientRects()) lines.push({ node: walker.currentNode, box })
  }

  const captions = all(".caption").map(it => it.getBoundingClientRect())
  if (captions.some((box, i) => captions.slice(0, i).some(other => overlap(box, other)))) faults.push("captions overlap")

  const controls = all("button, input, select, summary")
  const things = [...lines, ...[...controls, ...all("canvas")].map(node => ({ node, box: node.getBoundingClientRect() }))]
  const sides = dialog?.getBoundingClientRect() ?? { left: 0, right: page.clientWidth }
  for (const [i, { node, box }] of things.entries()) {
    if (!isWithin(box, sides) || box.top < -1) faults.push(`${nameOf(node)} is cut off`)
    const button = node.parentElement.closest("button")?.getBoundingClientRect()
    if (button && !(isWithin(box, button) && box.top > button.top - 1 && box.bottom < button.bottom + 1)) {
      faults.push(`${nameOf(node)} spills out of its button`)
    }

    for (const other of things.slice(0, i)) {
      const isCaption = other.node.parentElement.matches(".caption") && node.localName === "canvas"
      if (overlap(box, other.box) && !node.contains(other.node) && !isCaption) {
        faults.push(`${nameOf(node)} covers ${nameOf(other.node)}`)
      }
    }
  }

  for (const control of controls) {
    control.scrollIntoView({ block: "center", behavior: "instant" })
    const { left, top, width, height } = control.getBoundingClientRect()
    const hit = document.elementFromPoint(left + width / 2, top + height / 2)
    if (!control.disabled && !control.contains(hit)) faults.push(`${nameOf(control)} is out of reach`)
    if (control.matches("[inputmode=numeric]") && control.scrollWidth > control.clientWidth) {
      faults.push(`the number ${control.value} is cut off`)
    }

    if (control.type === "range" && width < 60) faults.push(`${nameOf(control)} is too short to slide`)
  }

  for (const select of all("select")) {
    const style = getComputedStyle(select)
    const pen = new OffscreenCanvas(1, 1).getContext("2d")
    pen.font = `${style.fontSize} ${style.fontFamily}`
    const room = select.clientWidth - parseFloat(style.paddingLeft) - parseFloat(style.paddingRight)
    const { text } = select.selectedOptions[0]
    const fits = style.whiteSpace === "normal" ? select.scrollHeight <= select.clientHeight : pen.measureText(text).width <= room
    if (!fits) faults.push(`"${text}" is cut off`)
  }

  for (const canvas of all("canvas")) {
    if (canvas.clientWidth < 280) faults.push("the cave is under 280 px wide")
  }

  return [...new Set(faults)]
}

// Runs in the page too. It leaves out the captions, which also follow the size of the cave.
export function wordSizes() {
  return [...document.querySelectorAll("main :not(.caption, option, svg *)")]
    .filter(element => [...element.childNodes].some(node => node instanceof Text && node.data.trim()))
    .map(element => parseFloat(getComputedStyle(element).fontSize))
}
