// Runs in the page, and gives it `inks`, which says what colours things are really drawn in.
export function addInks() {
  const canvas = new OffscreenCanvas(1, 1).getContext("2d", { willReadFrequently: true });

  // Lays a CSS colour over an opaque one, which is a list of red, green and blue.
  function over(below, colour, opacity = 1) {
    Object.assign(canvas, { globalAlpha: 1, fillStyle: `rgb(${below})` }).fillRect(0, 0, 1, 1);
    Object.assign(canvas, { globalAlpha: opacity, fillStyle: colour }).fillRect(0, 0, 1, 1);
    return [...canvas.getImageData(0, 0, 1, 1).data.slice(0, 3)];
  }

  // As WCAG defines it, from 1 to 21.
  function contrast(...pair) {
    const linear = level => (level <= 0.04045 ? level / 12.92 : ((level + 0.055) / 1.055) ** 2.4);
    const [darker, lighter] = pair
      .map(colour => colour.map(level => linear(level / 255)))
      .map(([red, green, blue]) => 0.2126 * red + 0.7152 * green + 0.0722 * blue)
      .sort((a, b) => a - b);
    return (lighter + 0.05) / (darker + 0.05);
  }

  const opacityOf = element =>
    element ? getComputedStyle(element).opacity * opacityOf(element.parentElement) : 1;

  const groundOf = element => element
    ? over(groundOf(element.parentElement), getComputedStyle(element).backgroundColor)
    : matchMedia("(prefers-color-scheme: dark)").matches ? [0, 0, 0] : [255, 255, 255];

  // How an SVG shape or an HTML box looks. A fill or an edge that doesn't show is null.
  function look(element, pseudo) {
    const style = getComputedStyle(element, pseudo), ground = groundOf(element.parentElement);
    const ink = (colour, opacity = 1) => {
      if (colour === "none" || colour.startsWith("url")) return null;
      const drawn = over(ground, colour, opacity * opacityOf(element));
      return contrast(drawn, ground) < 1.05 ? null : drawn;
    };

    let fill, edge, isBroken;
    if (element instanceof SVGElement) {
      [fill, edge] = [ink(style.fill, style.fillOpacity), ink(style.stroke, style.strokeOpacity)];
      isBroken = style.strokeDasharray !== "none";

      // A line has no inside, and the map's dots are the round ends of lines.
      if (element.matches("line, polyline, .dots")) [fill, edge] = [edge, null];
    } else {
      const side = style.outlineStyle === "none" ? "borderTop" : "outline";
      const hasEdge = parseFloat(style[`${side}Width`]) > 0;
      [fill, edge] = [ink(style.backgroundColor), hasEdge ? ink(style[`${side}Color`]) : null];
      isBroken = style[`${side}Style`] !== "solid";
    }

    const strength = Math.max(...[fill, edge].map(it => contrast(it ?? ground, ground)));
    return { fill, edge, isBroken: edge !== null && isBroken, strength };
  }

  function strengthOfWords(element) {
    const style = getComputedStyle(element), isSvg = element instanceof SVGElement;
    const colour = isSvg ? style.fill : style.color;

    // The browser puts a plate of the theme's background behind any words that it has recoloured.
    const ground = groundOf(isSvg || style.forcedColorAdjust === "none" ? element : null);
    return contrast(over(ground, colour, opacityOf(element)), ground);
  }

  window.inks = { look, strengthOfWords };
}
