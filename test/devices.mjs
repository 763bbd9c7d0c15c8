#!/usr/bin/env node
// What real devices send, and a page test can't.
import assert from "node:assert/strict"
import { withPage } from "./support/chromium.mjs"

await withPage(async ({ send, run, frames, figure }) => {
  const down = (key, code, modifiers = 0) => send("Input.dispatchKeyEvent", { type: "keyDown", key, code, modifiers })
  const up = (key, code, modifiers = 0) => send("Input.dispatchKeyEvent", { type: "keyUp", key, code, modifiers })
  const held = () => run(`[...document.querySelectorAll(".held")].map(button => button.textContent.trim())`)
  const [alt, meta] = [1, 4]

  // A Mac's Option makes D type "∂", and a Polish AltGr makes A type "ą".
  for (const [key, code, typed, button] of [["d", "KeyD", "∂", "Feed out"], ["a", "KeyA", "ą", "Wind in"]]) {
    await down(key, code)
    await frames(5)
    await down("Alt", "AltLeft", alt)
    assert.deepEqual(await held(), [button])
    await up(typed, code, alt)
    await up("Alt", "AltLeft")
    const mark = await figure("#outside")
    await frames(60)
    assert.deepEqual(await held(), [])
    assert.ok(Math.abs(await figure("#outside") - mark) <= 50, `${button} runs on by 5 cm at most`)
  }

  const isTilting = async () => {
    const tilt = await figure("#tilt")
    await frames(4)
    return await figure("#tilt") !== tilt
  }
  const isHeld = async () => (await held()).length > 0 || await isTilting()

  // Each key that types something and begins a hold. The second A is a French keyboard's.
  await run(`document.querySelector(".feed").focus()`)
  const keys = [
    ["d", "KeyD"], ["a", "KeyA"], ["a", "KeyQ"], ["w", "KeyW"], ["s", "KeyS"], [" ", "Space"], ["Enter", "NumpadEnter"],
  ]
  for (const typed of ["∂", "Dead", "в", "\u00a0", "D", "a", "Unidentified"]) {
    for (const [key, code] of keys) {
      await down(key, code)
      for (const other of [key, " ", "Enter"]) await up(other, "KeyX")
      assert.ok(await isHeld(), `${code} holds on as other keys come up`)
      await up(typed, code, alt)
      assert.ok(!await isHeld(), `${code} lets go as "${typed}"`)
    }
  }

  // A Mac doesn't report a key that comes up while Command is down.
  for (const [key, code] of keys) {
    await down(key, code)
    await down("Meta", "MetaLeft", meta)
    await up("Meta", "MetaLeft")
    assert.ok(!await isHeld(), `${code} lets go with Command`)
  }

  const resize = (width, height) =>
    send("Emulation.setDeviceMetricsOverride", { width, height, deviceScaleFactor: 1, mobile: true })
  const touch = (type, x, y) => send("Input.dispatchTouchEvent", { type, touchPoints: [{ x, y }] })
  const swingOfLoad = async () => {
    const loads = []
    for (let i = 0; i < 30; i++) loads.push(await frames(1).then(() => figure("#load")))
    return Math.max(...loads) - Math.min(...loads)
  }

  // In a round, a bar slides in and then the phone turns. Each puts a still finger somewhere new.
  await resize(390, 800)
  await run(`document.querySelector("[aria-label='Start over']").click()`)
  await run(`document.querySelector(".odd-jobs").click()`)
  await frames(180)
  await touch("touchStart", 30, 400)
  for (const [width, height, x, y] of [[390, 744, 30, 344], [844, 390, 400, 200]]) {
    await resize(width, height)
    await frames(2)
    await touch("touchMove", x, y)
    assert.ok(await swingOfLoad() <= 2, `the case stays put at ${width} by ${height}`)
  }

  await touch("touchMove", 400, 150)
  assert.ok(await swingOfLoad() > 20, "the same leap moves the case once the window has settled")
})
