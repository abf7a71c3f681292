// The greeting as it's lettered on the card, in the preview and on the template alike.
import ./direction { direction_of }
import ./studio

// The caller gives its place and its color.
pub view Lettering(...text) {
  <text
    direction={direction_of(studio.design.greeting)}
    font-size={studio.design.greeting_size()}
    ...
  >
    {studio.design.greeting}
  </text>
}
