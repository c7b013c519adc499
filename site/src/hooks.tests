// Neaten as I draw only bends an end where the button would.
import ./drawn { drawn_neatly }
import ./neaten { all_ink, neaten }
import ./scenes { look_like }
import ./shapes { line, path }

test "an upright stays straight beside a line that stops short of it, and the button squares them" {
  sides = [line(408.0, 300.0, 600.0, 300.0), line(400.0, 100.0, 400.0, 303.0)]
  var sketch = drawn_neatly(sides)
  expect look_like(all_ink(sketch), sides)
  expect neaten(edit sketch) == 2
  expect look_like(all_ink(sketch), [path([(400.0, 100.0), (400.0, 300.0), (600.0, 300.0)])])
}
