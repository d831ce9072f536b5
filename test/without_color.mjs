#!/usr/bin/env node
// Checks that it takes no color to tell which drawbacks are unavoidable, or which stop
// is the present one. Stet's page tests can't force colors, or ask for a control's description.
import assert from "node:assert/strict"
import { withTab } from "./support/chromium.mjs"
import { boxes, contrast, setColors, takePicture } from "./support/pixels.mjs"

const link = "43.hold-weight.price-max-2000.speed.battery"

function expect(isSo, what) {
  if (isSo) return
  console.error(`failed: ${what}`)
  process.exitCode = 1
}

async function description(tab, name) {
  const { nodes } = await tab.send("Accessibility.getFullAXTree")
  return nodes.find(node => node.role?.value === "button" && node.name?.value === name)
    .description.value
}

async function checkDescriptions(tab) {
  await tab.visit(link)
  assert.equal(
    await description(tab, "More memory"),
    "16 GB more memory $550 more (unavoidable) 2 h less battery 256 GB less storage",
  )
  await tab.visit("0")
  assert.match(
    await description(tab, "Faster and more memory, but pricier"),
    / \$250 more \(unavoidable\) 150 g heavier 0\.7″ smaller$/,
  )

  const words = (await boxes(tab, ".drawbacks *")).filter(box => box.text.includes("unavoidable"))
  expect(words.length > 0 && words.every(box => box.width <= 1), "the word isn't drawn")
}

async function checkMarks(tab, scheme) {
  await tab.visit(link)
  const look = await takePicture(tab)
  const looks = async (selector, part = box => box) =>
    Promise.all((await boxes(tab, selector)).map(box => look(part(box))))

  const [price, battery, storage] = await looks("#feature-memory .drawback")
  expect(
    contrast(price.fill, battery.fill) >= 3 && battery.fill === storage.fill,
    `${scheme}: "$550 more" stands out`,
  )

  const [hollow, solid] = await looks(".swatch")
  expect(
    solid.fill === price.fill && hollow.fill === battery.fill && hollow.ink === battery.ink,
    `${scheme}: the swatches match the drawbacks`,
  )

  // A key's mark comes before its words, and a dot's box is widened to take in what's round it.
  const keys = await looks(".key li", box => ({ ...box, x: box.x - 10, width: 24 }))
  const widened = box => ({ x: box.x - 5, y: box.y - 5, width: box.width + 10, height: box.height + 10 })
  expect(new Set(keys.map(key => key.ink)).size === 3, `${scheme}: the key has three marks`)
  for (const [i, selector] of [".route circle", ".candidate", ".ruled-out"].entries()) {
    const dots = await looks(selector, widened)
    const alike = dots.filter(dot => dot.ink === keys[i].ink || dot.fill === keys[i].ink)
    expect(
      contrast(keys[i].fill, keys[i].ink) >= 3 && alike.length > dots.length / 2,
      `${scheme}: the key matches ${selector}`,
    )
  }

  const name = (await looks(".stop span"))[2]
  expect(contrast(name.fill, name.ink) >= 4.5, `${scheme}: stop 3 can be read`)
  for (const selector of [".stop", ".heading"]) {
    const [first, second, third] = await looks(selector)
    expect(
      contrast(third.fill, first.fill) >= 3 && first.fill === second.fill,
      `${scheme}: the third ${selector} stands out`,
    )
  }
}

// Each is a trail, and what to press there. They show the map, the list, dead ends and a field.
const screens = [
  [link, ["#dot-6"]],
  ["120.hold-price.weight.battery-for-speed.hold-screen.at-1", ["[role=tab]:last-of-type"]],
  ["43.weight-max-1_2.price-max-800.hold-battery", ["#feature-speed .limiter button"]],
]

// Ordinary colors tell the first of each pair from the second by its background.
const states = [
  [".drawback.unavoidable", ".drawback:not(.unavoidable)"],
  [".stop[aria-current]", ".stop:not([aria-current])"],
  [".heading.present", ".heading:not(.present)"],
  [".hold[aria-pressed=true]", ".hold[aria-pressed=false]"],
  [".bar span", ".trade-card"],
]

// The box of each text that's drawn, and isn't covered, disabled or part of a laptop's picture.
function textBoxes() {
  const found = [], texts = document.createTreeWalker(document.body, NodeFilter.SHOW_TEXT)
  while (texts.nextNode()) {
    const { currentNode: { data: text, parentElement: parent } } = texts, range = new Range()
    range.selectNode(texts.currentNode)
    const box = range.getBoundingClientRect()
    const top = document.elementFromPoint(box.x + box.width / 2, box.y + box.height / 2)
    const isDrawn = box.width > 0 && top?.contains(parent) && parent.checkVisibility()
    if (isDrawn && text.trim() && !parent.closest(".sr-only, .scene, :disabled")) {
      found.push({ ...box.toJSON(), text })
    }
  }

  return found
}

async function checkScreen(tab, scheme, trail, presses) {
  await tab.visit(trail)
  for (const selector of presses) {
    await tab.run(async selector => {
      document.querySelector(selector).dispatchEvent(new MouseEvent("click", { bubbles: true }))
      await new Promise(requestAnimationFrame)
    }, selector)
  }

  const look = await takePicture(tab), texts = await tab.run(textBoxes)
  expect(texts.length > 100, `${trail} has its texts`)
  for (const box of texts) {
    const { fill, ink } = await look(box)
    expect(contrast(fill, ink) >= 4.5, `${scheme}: "${box.text}" can be read at ${trail}`)
  }

  for (const [marked, plain] of states) {
    const [ones, others] = await Promise.all([marked, plain].map(
      async selector => Promise.all((await boxes(tab, selector)).map(look)),
    ))
    expect(
      ones.every(one => others.every(other => contrast(one.fill, other.fill) >= 3)),
      `${scheme}: each ${marked} stands out at ${trail}`,
    )
  }
}

await withTab(async tab => {
  await setColors(tab, "light", false)
  await checkDescriptions(tab)
  for (const scheme of ["light", "dark"]) {
    await setColors(tab, scheme, true)
    await checkMarks(tab, scheme)
    for (const [trail, presses] of screens) await checkScreen(tab, scheme, trail, presses)
  }
})
