// look.py adds this to the page. It measures the charms in pictures of the page.

// Charms are known by their shapes on the mats, so they're found whichever view draws them.
function nameOf(path) {
  const onMats = [...document.querySelectorAll(".piece .tag + path")];
  const same = onMats.find((other) => other.getAttribute("d") === path.getAttribute("d"));
  return same?.closest(".piece").ariaLabel.split(" ")[0];
}

function charms(place) {
  return [...document.querySelectorAll(`${place} path`)].filter(nameOf);
}

function showCharms(place, isShown) {
  for (const charm of charms(place)) charm.style.visibility = isShown ? "" : "hidden";
}

// Gives the relative luminance of each pixel of a picture, as WCAG defines it.
async function readPicture(base64) {
  const bytes = Uint8Array.from(atob(base64), (letter) => letter.charCodeAt(0));
  const picture = await createImageBitmap(new Blob([bytes]));
  const canvas = new OffscreenCanvas(picture.width, picture.height).getContext("2d");
  canvas.drawImage(picture, 0, 0);
  const { data } = canvas.getImageData(0, 0, picture.width, picture.height);
  const linear = (v) => (v <= 0.04045 ? v / 12.92 : ((v + 0.055) / 1.055) ** 2.4);
  return (x, y) => {
    const at = 4 * (Math.floor(y * devicePixelRatio) * picture.width + Math.floor(x * devicePixelRatio));
    const [red, green, blue] = [0, 1, 2].map((i) => linear(data[at + i] / 255));
    return 0.2126 * red + 0.7152 * green + 0.0722 * blue;
  };
}

// For each charm, the contrast that nine tenths of its edge have with what's behind it. That leaves
// out the tips, which are thinner than a pixel.
async function measureCharms(place, withCharms, withoutCharms) {
  const [shown, behind] = await Promise.all([withCharms, withoutCharms].map(readPicture));
  const contrast = (x, y) => {
    const ratio = (shown(x, y) + 0.05) / (behind(x, y) + 0.05);
    return Math.max(ratio, 1 / ratio);
  };

  const near = [-1, -0.5, 0, 0.5, 1];
  return charms(place).map((charm) => {
    const edge = Array.from({ length: 50 }, (_, i) => {
      const point = charm.getPointAtLength((charm.getTotalLength() * i) / 50);
      const { x, y } = point.matrixTransform(charm.getScreenCTM());
      return Math.max(...near.flatMap((dx) => near.map((dy) => contrast(x + dx, y + dy) || 1)));
    });
    return [nameOf(charm), edge.sort((a, b) => a - b)[5]];
  });
}
