#!/usr/bin/env node
// What real devices send, and a page test can't.
import assert from "node:assert/strict"
import { withPage } from "./support/chromium.mjs"

await withPage(async ({ send, run, frames, figure }) => {
  const down = (key, code, modifiers = 0) => send("Input.dispatchKeyEvent", { type: "keyDown", key, code, modifiers })
  const up = (key, code, modifiers = 0) => send("Input.dispatchKeyEvent", { type: "keyUp", key, code, modifiers })
  const held = () => run(`[...document.querySelectorAll(".held")].map(button => button.textContent.trim())`)
  const alt = 1

  // A Mac's Option makes D type "∂", and a Polish AltGr makes A type "ą".
  for (const [key, code, typed, button] of [["d", "KeyD", "∂", "Feed out"], ["a", "KeyA", "ą", "Wind in"]]) {
    await down(key, code)
    await frames(5)
    await down("Alt", "AltLeft", alt)
    assert.deepEqual(await held(), [button])
    await up(typed, code, alt)
    await up("Alt", "AltLeft")
    const mark = await figure("#outside")
    await frames(60)
    assert.deepEqual(await held(), [])
    assert.ok(Math.abs(await figure("#outside") - mark) <= 50, `${button} runs on by 5 cm at most`)
  }
})
