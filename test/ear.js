// listen.py adds this to the page. It records the horns, and finds the pitches in their sound.
const sampleRate = 8000;

// The page plays into a recording, in place of the speakers.
const recording = new OfflineAudioContext(1, 3 * sampleRate, sampleRate);
window.AudioContext = function () {
  return recording;
};

function loudness(samples, hertz) {
  let real = 0;
  let imaginary = 0;
  samples.forEach((sample, i) => {
    const angle = (2 * Math.PI * hertz * i) / sampleRate;
    real += sample * Math.cos(angle);
    imaginary += sample * Math.sin(angle);
  });
  return Math.hypot(real, imaginary);
}

// Close notes are easier to tell apart by their fourth harmonics.
function pitchesIn(samples) {
  const tried = Array.from({ length: 1200 }, (_, i) => (6800 + i) / 100);
  const levels = tried.map((hertz) => loudness(samples, 4 * hertz));
  const loud = Math.max(...levels) / 2;
  return tried.filter((_, i) => levels[i] > Math.max(loud, levels[i - 1], levels[i + 1]));
}

// A recording can be rendered only once, so the page has to be loaded again for each note.
async function pitchesHeard() {
  return pitchesIn((await recording.startRendering()).getChannelData(0));
}
