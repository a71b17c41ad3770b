// Runs inside the built page, for sliders.py.
const painted = () => new Promise((resolve) => requestAnimationFrame(() => setTimeout(resolve)));

// The milliseconds from each notch until the new sound is playing and the page has been drawn.
async function timeSliders() {
  const times = [];
  for (const label of ["Bass priority", "Slices in a step", "Tempo"]) {
    const usual = Number(control(label).value);
    for (const notches of [1, 2, 3, 2, 1, 0]) {
      await painted();
      const began = performance.now();
      slide(label, usual - notches);
      await painted();
      times.push(Math.round(performance.now() - began));
    }
  }

  return times.sort((a, b) => a - b);
}

async function check() {
  let report = "";
  let slowest = 0;
  for (const tune of ["Roadworks Ahead", "Korobeiniki", "Ode to Joy", "Rush Hour"]) {
    while (control("Bar 5")) await click("Undo").then(painted);
    for (const label of ["Tunes", tune]) await click(label).then(painted);
    for (const bars of [4, 8]) {
      await chooseUpTo(bars);
      await click("Duplicate");
    }

    // The chords have the most to draw on the grid.
    await click("Chords");
    for (const mix of ["Steamroll it", "Hear the whole band"]) {
      await click(mix).then(painted);
      const times = await timeSliders();
      report += `\n${tune}, ${mix}: usually ${times[times.length / 2]} ms, at most ${times.at(-1)}`;
      slowest = Math.max(slowest, times.at(-1));
    }
  }

  expect(slowest <= 100, `every slider answers within 100 ms:${report}`);
  return report;
}
