// Runs inside the built page, ahead of a script that has check(). Tab.run in tab.py adds both.
const control = (label) =>
  [...document.querySelectorAll("button, input, [role=application]")].find(
    (it) => (it.ariaLabel ?? it.textContent.trim()) === label,
  );

function expect(isTrue, what) {
  if (!isTrue) throw new Error(`Expected that ${what}.`);
}

async function until(condition, what) {
  const deadline = Date.now() + 30_000;
  while (!condition()) {
    expect(Date.now() < deadline, what);
    await new Promise((resolve) => setTimeout(resolve, 20));
  }
}

async function click(label) {
  await until(() => control(label), `there's a button "${label}"`);
  control(label).click();
}

// Extends the choice of bars to this one.
async function chooseUpTo(bar) {
  await until(() => control(`Bar ${bar}`), `there's a bar ${bar}`);
  control(`Bar ${bar}`).dispatchEvent(new PointerEvent("click", { shiftKey: true, bubbles: true }));
}

function slide(label, value) {
  control(label).value = value;
  control(label).dispatchEvent(new Event("input", { bubbles: true }));
}
