// listen.py adds this to the page. It plays three trials, and finds the pitches in each one's sound.
const swapsBeforeTrials = [[], ["sun mouth", "moon mouth"], ["sun bell", "moon bell"]];
const sampleRate = 8000;

// The page plays into a recording, in place of the speakers.
const recording = new OfflineAudioContext(1, 3 * sampleRate, sampleRate);
window.AudioContext = function () {
  return recording;
};

function loudness(samples, hertz) {
  let real = 0;
  let imaginary = 0;
  samples.forEach((sample, i) => {
    const angle = (2 * Math.PI * hertz * i) / sampleRate;
    real += sample * Math.cos(angle);
    imaginary += sample * Math.sin(angle);
  });
  return Math.hypot(real, imaginary);
}

// Close notes are easier to tell apart by their fourth harmonics.
function pitchesIn(samples) {
  const tried = Array.from({ length: 1200 }, (_, i) => (6800 + i) / 100);
  const levels = tried.map((hertz) => loudness(samples, 4 * hertz));
  const loud = Math.max(...levels) / 2;
  return tried.filter((_, i) => levels[i] > Math.max(loud, levels[i - 1], levels[i + 1]));
}

async function find(selector) {
  while (!document.querySelector(selector)) await new Promise((go) => setTimeout(go, 50));
  return document.querySelector(selector);
}

// A recording can be rendered only once, so the page is loaded again for each trial.
async function playNextTrial() {
  const trials = JSON.parse(sessionStorage.trials ?? "[]");
  for (const section of swapsBeforeTrials[trials.length]) {
    (await find(`[aria-label="${section}"]`)).click();
  }

  (await find(".mat footer button.primary")).click();
  const medallion = await find(`.cloth > :nth-child(${trials.length + 1}) .count`);
  const sound = await recording.startRendering();
  trials.push({ tea: medallion.textContent, pitches: pitchesIn(sound.getChannelData(0)) });
  sessionStorage.trials = JSON.stringify(trials);
  if (trials.length < swapsBeforeTrials.length) location.reload();
  else await fetch("/", { method: "POST", body: sessionStorage.trials });
}

playNextTrial();
