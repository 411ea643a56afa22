#!/usr/bin/env node
// With forced colors on, the graphics still show. These look at the pixels on the screen.
import assert from "node:assert/strict";
import { test } from "node:test";
import { withTab } from "./support/chromium.mjs";
import { afternoonRescue, songAndIdent } from "./support/rounds.mjs";

function setTheme(tab, scheme, forcedColors = "active") {
  const features = { "forced-colors": forcedColors, "prefers-color-scheme": scheme };
  return tab.send("Emulation.setEmulatedMedia", {
    features: Object.entries(features).map(([name, value]) => ({ name, value })),
  });
}

// For each match, the share of its box that stands out from the page's corner, by 3 to 1 or more.
async function ink(tab, selector) {
  await tab.run(() => Promise.allSettled(document.getAnimations().map((it) => it.finished)).then(() => scrollTo(0, 0)));
  const { data } = await tab.send("Page.captureScreenshot");
  return tab.run(async (png, selector) => {
    const picture = await createImageBitmap(new Blob([Uint8Array.from(atob(png), (it) => it.charCodeAt())]));
    const pen = new OffscreenCanvas(picture.width, picture.height).getContext("2d");
    pen.drawImage(picture, 0, 0);

    function brightness(x, y) {
      const [r, g, b] = [...pen.getImageData(x, y, 1, 1).data].map((it) => (it / 255) ** 2.2);
      return 0.2126 * r + 0.7152 * g + 0.0722 * b + 0.05;
    }

    const paper = brightness(0, 0);
    return [...document.querySelectorAll(selector)].map((element) => {
      const box = element.getBoundingClientRect();
      if (box.bottom > picture.height) throw Error(`${selector} is below the screen`);

      // A line has no width of its own.
      const reach = box.width === 0 ? 3 : 0;
      let [inked, all] = [0, 0];
      for (let y = Math.round(box.top); y < Math.round(box.bottom); y++) {
        for (let x = Math.round(box.left) - reach; x < Math.round(box.right) + reach; x++, all++) {
          const ratio = brightness(x, y) / paper;
          if (ratio >= 3 || ratio <= 1 / 3) inked++;
        }
      }
      return inked / all;
    });
  }, data, selector);
}

async function assertDrawn(tab, selector, count) {
  const shares = await ink(tab, selector);
  assert.equal(shares.filter((share) => share > 0.15).length, count, `${selector} has this much ink: ${shares}`);
}

// Each match of the first is plainly more solid than any of the second, and those show too.
async function assertBolder(tab, bold, light) {
  const [more, less] = [await ink(tab, bold), await ink(tab, light)];
  const message = `${bold} has this much ink: ${more}, and ${light} this much: ${less}`;
  assert.ok(more.length > 0 && less.length > 0, message);
  assert.ok(Math.min(...more) > Math.max(...less) + 0.25 && Math.min(...less) > 0.05, message);
}

// Whatever the ordinary look draws with a background alone, with no words on it, has to show.
async function assertNoShapeVanishes(tab, scheme) {
  await setTheme(tab, scheme, "none");
  const shapes = await tab.run(() => {
    const isFilled = (style) => style.backgroundImage !== "none" || style.backgroundColor !== "rgba(0, 0, 0, 0)";
    for (const element of document.querySelectorAll("main :not(button, input, label)")) {
      const hasWords = [...element.childNodes].some((it) => it.nodeType === Node.TEXT_NODE && it.data.trim() !== "");
      const styles = [getComputedStyle(element), getComputedStyle(element, "::before")];
      element.toggleAttribute("data-shape", !hasWords && styles.some(isFilled));
    }
    return [...document.querySelectorAll("[data-shape]")].map((it) => it.className);
  });

  await setTheme(tab, scheme);
  const shares = await ink(tab, "[data-shape]");
  assert.ok(shapes.length > 0);
  assert.deepEqual(shapes.filter((_, at) => !(shares[at] > 0.05)), []);
}

const mark = (lateness, is_hinted) => ({ lateness, is_hinted, is_timed_out: false, slips: [], traps: ["ident"] });

for (const scheme of ["light", "dark"]) {
  test(`a forgotten ident is drawn in a ${scheme} theme`, () => withTab(async (tab) => {
    await setTheme(tab, scheme);
    await tab.openDrill(songAndIdent, 2);
    await tab.answer("56:16");
    await assertDrawn(tab, ".bar", 3);
    await assertBolder(tab, ".item:not(.kind-ident) .bar", ".kind-ident .bar");
    await assertBolder(tab, ".rungs .climbed", ".rungs :not(.climbed)");
    assert.equal((await ink(tab, ".rungs i")).filter((share) => share > 0.75).length, 1);

    await tab.click("End the shift");
    assert.deepEqual(await tab.texts(".miss b, .habit:has(.slipped) b"), ["0:12", "The forgotten ident"]);
    await assertDrawn(tab, ".miss", 1);
    await assertDrawn(tab, ".habit .slipped", 1);
    await assertBolder(tab, ".legend .slipped", ".legend .cleared");
  }));

  test(`no shape on any screen vanishes in a ${scheme} theme`, () => withTab(async (tab) => {
    // With no changes, the first of these is chopped. After the swap, the second leaves dead air.
    for (const [song, link] of [["Low Tide", "0:17"], ["Short", "0:01"]]) {
      await tab.openDrill(afternoonRescue, 7, [mark(0, false), mark(0, true), mark(-20, false)]);
      await assertNoShapeVanishes(tab, scheme);
      await tab.click("Go live");
      await tab.click("Show a hint");
      await assertNoShapeVanishes(tab, scheme);
      await tab.click(song);
      await tab.answer(link);
      await assertNoShapeVanishes(tab, scheme);
      await tab.click("End the shift");
      await assertNoShapeVanishes(tab, scheme);
      await assertBolder(tab, ".dot:not(.hinted)", ".dot.hinted");
    }
  }));
}
