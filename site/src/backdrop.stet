// Fills an <svg> with one color. A browser's theme may repaint a CSS background or a pale gradient,
// but it leaves a plain shape alone. This reaches past the viewBox, to every edge of the element.
pub view Backdrop(color: Literal) {
  <rect class="backdrop" x="-500%" y="-500%" width="1100%" height="1100%" style.fill={color}/>
}
