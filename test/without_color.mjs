#!/usr/bin/env node
// Checks that it takes no color to tell which drawbacks are unavoidable, or which stop
// is the present one. Stet's page tests can't force colors, or ask for a control's description.
import assert from "node:assert/strict"
import { withTab } from "./support/chromium.mjs"
import { boxes, contrast, setColors, takePicture } from "./support/pixels.mjs"

const link = "43.hold-weight.price-max-2000.speed.battery"

function expect(isSo, what) {
  if (isSo) return
  console.error(`failed: ${what}`)
  process.exitCode = 1
}

async function description(tab, name) {
  const { nodes } = await tab.send("Accessibility.getFullAXTree")
  return nodes.find(node => node.role?.value === "button" && node.name?.value === name)
    .description.value
}

async function checkDescriptions(tab) {
  await tab.visit(link)
  assert.equal(
    await description(tab, "More memory"),
    "16 GB more memory $550 more (unavoidable) 2 h less battery 256 GB less storage",
  )
  await tab.visit("0")
  assert.match(
    await description(tab, "Faster and more memory, but pricier"),
    / \$250 more \(unavoidable\) 150 g heavier 0\.7″ smaller$/,
  )

  const words = (await boxes(tab, ".costs *")).filter(box => box.text.includes("unavoidable"))
  expect(words.length > 0 && words.every(box => box.width <= 1), "the word isn't drawn")
}

async function checkMarks(tab, scheme) {
  await tab.visit(link)
  const look = await takePicture(tab)
  const looks = async (selector, part = box => box) =>
    Promise.all((await boxes(tab, selector)).map(box => look(part(box))))

  const [price, battery, storage] = await looks("#feature-memory .cost")
  expect(
    contrast(price.fill, battery.fill) >= 3 && battery.fill === storage.fill,
    `${scheme}: "$550 more" stands out`,
  )

  const [hollow, solid] = await looks(".swatch")
  expect(
    solid.fill === price.fill && hollow.fill === battery.fill && hollow.ink === battery.ink,
    `${scheme}: the swatches match the drawbacks`,
  )

  // A key's mark comes before its words, and a dot's box is widened to take in what's round it.
  const keys = await looks(".key li", box => ({ ...box, x: box.x - 10, width: 24 }))
  const widened = box => ({ x: box.x - 5, y: box.y - 5, width: box.width + 10, height: box.height + 10 })
  expect(new Set(keys.map(key => key.ink)).size === 3, `${scheme}: the key has three marks`)
  for (const [i, selector] of [".route circle", ".candidate", ".ruled-out"].entries()) {
    const dots = await looks(selector, widened)
    const alike = dots.filter(dot => dot.ink === keys[i].ink || dot.fill === keys[i].ink)
    expect(
      contrast(keys[i].fill, keys[i].ink) >= 3 && alike.length > dots.length / 2,
      `${scheme}: the key matches ${selector}`,
    )
  }

  const name = (await looks(".stop span"))[2]
  expect(contrast(name.fill, name.ink) >= 4.5, `${scheme}: stop 3 can be read`)
  for (const selector of [".stop", ".heading"]) {
    const [first, second, third] = await looks(selector)
    expect(
      contrast(third.fill, first.fill) >= 3 && first.fill === second.fill,
      `${scheme}: the third ${selector} stands out`,
    )
  }
}

await withTab(async tab => {
  await setColors(tab, "light", false)
  await checkDescriptions(tab)
  for (const scheme of ["light", "dark"]) {
    await setColors(tab, scheme, true)
    await checkMarks(tab, scheme)
  }
})
