#!/usr/bin/env node
// Whatever a name holds, each line is drawn in the order that it's written in. This is a script
// because a page test can measure elements, but not the letters inside them.
import assert from "node:assert/strict"
import { withPage } from "./support/chromium.mjs"

// The house, with these names for the three tasks of its loop.
function house(loop) {
  const links = [[1, 2, "weak"], [1, 3, "weak"], [2, 1, "strong"], [3, 1, "strong"], [4, 3, "strong"]]
  return {
    title: "House",
    tasks: [...loop, "Permit", "Survey"].map((name, at) => ({ id: at + 1, name, days: [3, 5, 2, 4, 2][at] })),
    links: links.map(([task, source, strength]) => [{ task, source }, { strength }]),
    start_date: "2027-01-09",
  }
}

// This runs in the page. It takes each name as one piece, and each other letter as one. It returns
// how many names it found, and the text of each block in which a piece lies left of an earlier one.
function measure(selector, names) {
  const blocks = new Map()
  const walker = document.createTreeWalker(document.querySelector(selector), NodeFilter.SHOW_TEXT)
  for (let node; (node = walker.nextNode());) {
    let block = node.parentElement
    while (getComputedStyle(block).display === "inline") block = block.parentElement
    blocks.set(block, [...(blocks.get(block) ?? []), node])
  }

  const name = names.map(it => RegExp.escape(it)).join("|")
  const misplaced = []
  let found = 0
  for (const [block, nodes] of blocks) {
    const earlier = []
    for (const node of nodes) {
      for (const piece of node.data.matchAll(RegExp(`(${name})|\\S`, "gu"))) {
        const range = new Range()
        range.setStart(node, piece.index)
        range.setEnd(node, piece.index + piece[0].length)
        const boxes = [...range.getClientRects()].filter(box => box.width > 0.5)
        const isLeftOf = (box, other) =>
          Math.abs(box.bottom - other.bottom) < 7 && box.left < other.right - 1.5
        if (boxes.some(box => earlier.some(other => isLeftOf(box, other)))) misplaced.push(block)
        earlier.push(...boxes)
        if (piece[1]) found += 1
      }
    }
  }

  return { found, misplaced: [...new Set(misplaced)].map(block => block.textContent) }
}

// This runs in the page too. It lays the copied text out as a left-to-right text field does.
async function pasteBrief() {
  const text = await new Promise(resolve => {
    navigator.clipboard.writeText = async text => resolve(text)
    document.querySelector(".brief .buttons button").click()
  })

  const field = document.body.appendChild(document.createElement("pre"))
  field.dir = "ltr"
  field.append(...text.split(/(?<=\n)/).map(textContent =>
    Object.assign(document.createElement("div"), { textContent })))
}

await withPage(async page => {
  async function click(selector, shown) {
    await page.run(it => document.querySelector(it).click(), selector)
    await page.waitFor(shown)
  }

  async function check(names) {
    async function expectInOrder(selector, found) {
      const result = await page.run(measure, selector, names)
      assert.deepEqual({ names, selector, ...result }, { names, selector, found, misplaced: [] })
    }

    await page.run(text => localStorage.setItem("project", text), JSON.stringify(house(names)))
    await page.visit()
    await expectInOrder("aside", 10)

    await click("[aria-label='Brief for the client']", ".brief")
    for (const media of ["print", "screen"]) {
      await page.send("Emulation.setEmulatedMedia", { media })
      await expectInOrder(".brief", 16)
    }

    await page.run(pasteBrief)
    await expectInOrder("pre", 16)
  }

  await page.visit()
  await check(["Layout", "Structure", "Services"])
  await check(["תכנון", "שלד", "מערכות"])
  await check(["تخطيط", "هيكل", "خدمات"])
  await check(["Layout", "שלד", "מערכות"])
})
