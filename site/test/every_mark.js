// Gives how each part of the page looks, for every_mark.py. It takes a selector for the parts whose
// colour says nothing that their words don't.
isInWords => {
  const canvas = new OffscreenCanvas(1, 1).getContext("2d", { willReadFrequently: true });

  // What's seen when these colours are laid on each other, from the bottom up.
  function layered(colours) {
    for (const colour of ["white", ...colours]) {
      canvas.fillStyle = colour;
      canvas.fillRect(0, 0, 1, 1);
    }
    return [...canvas.getImageData(0, 0, 1, 1).data.slice(0, 3)].map(part => part / 255);
  }

  const backgrounds = element =>
    element ? [...backgrounds(element.parentElement), getComputedStyle(element).backgroundColor] : [];

  function look(element, pseudo) {
    const style = getComputedStyle(element, pseudo);
    const under = backgrounds(pseudo ? element : element.parentElement);
    const own = [...under, style.backgroundColor];
    const words = [...element.childNodes].filter(node => node instanceof Text).map(node => node.data);
    const parent = element.parentElement;
    return {
      name: `${parent.cloneNode().outerHTML} ${element.cloneNode().outerHTML}${pseudo}`
        .replace(/ (data-css-|data-plain|style|href|data-tip)[^=]*="[^"]*"|<\/\w+>/g, ""),
      kind: [element.closest("section")?.id, parent.tagName, parent.classList[0], element.tagName, pseudo]
        .join(),
      is_shown: element.checkVisibility({ visibilityProperty: true, opacityProperty: true }) &&
        element.getBoundingClientRect().height > 0 && (!pseudo || style.content != "none"),
      is_in_words: element.matches(isInWords),
      is_mark: pseudo ? style.content == '""' : element.matches("i"),
      has_words: !pseudo && words.join("").trim() != "" && style.color != "rgba(0, 0, 0, 0)" &&
        !element.closest(":disabled"),
      behind: layered(under),
      fill: layered(own),
      ink: layered([...own, style.color]),
      lines: [
        style.borderTopWidth == "0px" ? "" : style.borderTop,
        style.outlineStyle == "none" ? "" : style.outline,
        style.boxShadow == "none" ? "" : style.boxShadow,
        style.textDecorationLine == "none" ? "" : style.textDecorationLine,
      ],
      opacity: style.opacity,
    };
  }

  // A drawing keeps its own colours, which colours.py checks.
  return [...document.querySelectorAll("body *:not(svg, svg *, .art, .art *, .sr-only)")]
    .flatMap(element => [look(element, ""), look(element, "::before")]);
}
