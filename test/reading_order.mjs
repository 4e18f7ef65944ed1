#!/usr/bin/env node
// Whatever a name holds, each line is drawn in the order that it's written in. This is a script
// because a page test can measure elements, but not the letters inside them.
import assert from "node:assert/strict"
import { withPage } from "./support/chromium.mjs"

// The house, with these names for the three tasks of its loop.
function house(loop) {
  const links = [[1, 2, "weak"], [1, 3, "weak"], [2, 1, "strong"], [3, 1, "strong"], [4, 3, "strong"]]
  return {
    title: "House",
    tasks: [...loop, "Permit", "Survey"].map((name, at) => ({ id: at + 1, name, days: [3, 5, 2, 4, 2][at] })),
    links: links.map(([task, source, strength]) => [{ task, source }, { strength }]),
    start_date: "2027-01-09",
  }
}

// Letters and digits that run right to left, each direction control, and plain text to mix them with.
const oddities = [
  ..."אعހߊ𞤀𐤀יִﻉ٣۴a7(),.:→", ..."\u200e\u200f\u061c\u202a\u202b\u202c\u202d\u202e\u2066\u2067\u2068\u2069",
]
const gaps = [..." \t\n\r\v\f\x1c\x1d\x1e\x1f\x85\u2028\u2029"]

// Each name has a sign of its own, which has no direction, so that it can be found.
function drawNames(seed) {
  let state = seed * 7919
  const below = limit => (state = state * 48271 % 2147483647) % limit
  const some = choices => Array.from({ length: below(4) }, () => choices[below(choices.length)]).join("")
  return [..."#%&"].map(sign => [some(oddities), some([...oddities, ...gaps]), some(oddities)].join(sign))
}

// This runs in the page. It takes each name as one piece, and each other letter as one. It returns
// how many names it found, and the text of each block in which a piece lies left of an earlier one.
function measure(selector, names) {
  const blocks = new Map()
  const walker = document.createTreeWalker(document.querySelector(selector), NodeFilter.SHOW_TEXT)
  for (let node; (node = walker.nextNode());) {
    let block = node.parentElement
    while (getComputedStyle(block).display === "inline") block = block.parentElement
    blocks.set(block, [...(blocks.get(block) ?? []), node])
  }

  // A line break may be shown as a space.
  const name = names
    .map(it => it.split(/[\s\x1c-\x1e\x85]/).map(RegExp.escape).join("[\\s\x1c-\x1e\x85]"))
    .join("|")
  const misplaced = []
  let found = 0
  for (const [block, nodes] of blocks) {
    const earlier = []
    for (const node of nodes) {
      for (const piece of node.data.matchAll(RegExp(`(${name})|\\S`, "gu"))) {
        const range = new Range()
        range.setStart(node, piece.index)
        range.setEnd(node, piece.index + piece[0].length)
        const boxes = [...range.getClientRects()].filter(box => box.width > 0.5)
        const isLeftOf = (box, other) =>
          Math.abs(box.bottom - other.bottom) < 7 && box.left < other.right - 1.5
        if (boxes.some(box => earlier.some(other => isLeftOf(box, other)))) misplaced.push(block)
        earlier.push(...boxes)
        if (piece[1]) found += 1
      }
    }
  }

  return { found, misplaced: [...new Set(misplaced)].map(block => block.textContent) }
}

// These three run in the page too. This one lays the copied text out as a left-to-right field does.
async function pasteBrief() {
  const text = await new Promise(resolve => {
    navigator.clipboard.writeText = async text => resolve(text)
    document.querySelector(".brief .buttons button").click()
  })

  const field = document.body.appendChild(document.createElement("pre"))
  field.dir = "ltr"
  field.append(...text.split(/(?<=\n)/).map(textContent =>
    Object.assign(document.createElement("div"), { textContent })))
}

function openFile(name, text) {
  const transfer = new DataTransfer()
  transfer.items.add(new File([text], name))
  const field = document.querySelector("input[type=file]")
  field.files = transfer.files
  field.dispatchEvent(new Event("change", { bubbles: true }))
}

function pressInGrid(key) {
  document.querySelector(".board").dispatchEvent(new KeyboardEvent("keydown", { key, bubbles: true }))
}

await withPage(async page => {
  async function click(selector, shown) {
    await page.run(it => document.querySelector(it).click(), selector)
    await page.waitFor(shown)
  }

  async function check(names) {
    async function expectInOrder(selector, found) {
      const result = await page.run(measure, selector, names)
      assert.deepEqual({ names, selector, ...result }, { names, selector, found, misplaced: [] })
    }

    await page.run(text => localStorage.setItem("project", text), JSON.stringify(house(names)))
    await page.visit()
    await expectInOrder("aside", 10)
    await expectInOrder(".row-names", 3)
    for (const [key, found] of [["ArrowDown", 1], ["ArrowDown", 2]]) {
      await page.run(pressInGrid, key)
      await expectInOrder(".caption", found)
    }

    await click("[role=tab]:nth-child(2)", ".work-order")
    await expectInOrder("aside", 7)
    await click("[role=tab]:nth-child(3)", ".chart")
    await expectInOrder("aside", 5)
    await click(".book", ".booking")
    await expectInOrder(".booking", 1)
    await click(".booking footer button", "body:not(:has(.booking))")

    await click("[aria-label='Brief for the client']", ".brief")
    for (const media of ["print", "screen"]) {
      await page.send("Emulation.setEmulatedMedia", { media })
      await expectInOrder(".brief", 16)
    }

    await page.run(pasteBrief)
    await expectInOrder("pre", 16)

    await page.visit()
    await click("[aria-label^=Can]", ".toast")
    await expectInOrder("aside", 10)
    await click("[role=tab]:nth-child(4)", ".task")
    await click(".task button", ".toast + .toast")
    await expectInOrder(".toasts", 3)

    // Each of these files is refused, with a message that quotes its name and some of its cells.
    // A tab would be taken for the separator, and so change the message.
    const [a, b] = names.map(name => `"${name.replaceAll("\t", " ")}"`)
    const files = [[`,${a},A\n${a},,${b}\nA`, 3], [`,${a}\n${a},,1`, 2], [`,A,${a}\nA`, 2], [`,A\n${a}`, 2]]
    for (const [text, found] of files) {
      await page.visit()
      await page.run(openFile, names[2], text)
      await page.waitFor(".toast")
      await expectInOrder(".toasts", found)
    }
  }

  await page.send("Emulation.setDeviceMetricsOverride", { width: 1440, height: 900, deviceScaleFactor: 1, mobile: false })
  await page.visit()
  await check(["Layout", "Structure", "Services"])
  await check(["תכנון", "שלד", "מערכות"])
  await check(["تخطيط", "هيكل", "خدمات"])
  await check(["Layout", "שלד", "מערכות"])
  for (let seed = 1; seed <= 12; seed++) await check(drawNames(seed))
})
