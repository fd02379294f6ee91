// The browser's settings that can change a page's colors, and a measure of how far they've changed.

// How a browser may be set. The last two repaint a page in colors that it didn't ask for.
export const settings = {
  "light": { scheme: "light" },
  "dark": { scheme: "dark" },
  "forced dark": { scheme: "dark", darkensPages: true },
  "high contrast": { scheme: "dark", forcedColors: "active" },
};

export async function setBrowser(send, setting) {
  const { scheme, darkensPages = false, forcedColors = "none" } = settings[setting];
  await send("Emulation.setAutoDarkModeOverride", { enabled: darkensPages });
  await send("Emulation.setEmulatedMedia", {
    features: [{ name: "prefers-color-scheme", value: scheme }, { name: "forced-colors", value: forcedColors }],
  });
}

// These are distances in CIELAB, where about 2 can just be seen.
export const standsOut = 40;
export const isVisible = 8;

// From sRGB to CIELAB, with the D50 white that CSS uses.
export function lab(color) {
  const [r, g, b] = color.map((c) => (c <= 10 ? c / 255 / 12.92 : ((c / 255 + 0.055) / 1.055) ** 2.4));
  const [x, y, z] = [
    (0.43607 * r + 0.38515 * g + 0.14308 * b) / 0.9643,
    0.22249 * r + 0.71689 * g + 0.06062 * b,
    (0.01392 * r + 0.09708 * g + 0.7141 * b) / 0.8251,
  ].map((t) => (t > 216 / 24389 ? Math.cbrt(t) : (t * 841) / 108 + 4 / 29));
  return [116 * y - 16, 500 * (x - y), 200 * (y - z)];
}

export const distance = (a, b) => Math.hypot(...lab(a).map((part, at) => part - lab(b)[at]));
