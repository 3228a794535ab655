// chromium.py adds this to the page, for a script to wait and to press buttons by.
async function find(selector) {
  for (let tries = 0; tries < 1200; tries++) {
    if (document.querySelector(selector)) return document.querySelector(selector);
    await new Promise((go) => setTimeout(go, 50));
  }
  throw new Error(`The page never showed ${selector}.`);
}

async function press(selector) {
  (await find(`${selector}:not([aria-disabled=true])`)).click();
}

async function textOf(selector) {
  return (await find(selector)).textContent;
}
