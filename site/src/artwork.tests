import ./helpers/shapes { line }
import ./helpers/sketches { sketch_of }

test "the file has each inked line and nothing else, with a margin round them" {
  var sketch = sketch_of([
    line(0.0, 0.0, 300.0, 0.0), line(0.0, 15.5, 300.0, 15.5), line(900.0, 0.0, 900.0, 500.0),
  ])
  sketch.set_lifted(1, true)
  artwork = Artwork.of(sketch, Pen { nib: :liner, weight: 3 }) else panic("There's ink.")
  expect artwork.svg() == """
    <svg xmlns="http://www.w3.org/2000/svg" viewBox="-32 -22 364 64" width="364" height="64">
    <g fill="none" stroke="#1c1a22" stroke-width="2.1" stroke-linecap="round" stroke-linejoin="round">
    <path d="M0 10C100 10 200 10 300 10"/>
    </g>
    </svg>

    """
}

expect Artwork.of(Sketch(), Pen {}) is none
