import vectors { vec2 }
import ../rules/camera { Camera }
import ../rules/samples { triangle, upright_copies }

fn whole_picture(side: Int) -> Exposure {
  Exposure {
    camera: Camera { center: vec2(0.0, 0.5), span: 1.0 },
    width: side,
    height: side,
    hops: 30_000,
  }
}

test "a third of the hops land in each of the triangle's quarters" {
  [top_left, top_right, bottom_left, bottom_right] =
    tally(triangle(), whole_picture(2)) else panic("it has four pixels")
  expect top_right == 0
  for count in [top_left, bottom_left, bottom_right] { expect 9_700 < count < 10_300 }
}

test "hops that land outside the picture don't pile up at its edge" {
  camera = Camera { center: each(vec2(1.1, 0.5), vec2(-1.1, 0.5), vec2(0.0, -0.6)), span: 1.0 }
  expect tally(triangle(), Exposure { ..whole_picture(2), camera }) == [0, 0, 0, 0]
}

test "the typical count ignores bare pixels and hot spots" {
  expect typical_count([0, 0, 0, 0, 3, 5, 900_000]) == 5
  expect typical_count([0, 0]) == 1
}

test "the stain is darker where the point lands more often, and clear where it never does" {
  // The bottom left frame is there twice.
  fern = upright_copies(0.5, [(-0.25, 0.0), (-0.25, 0.0), (0.25, 0.0), (-0.25, 0.5)])
  stain = stain_of(fern, each(Mineral.all), whole_picture(16))
  (often, seldom) = (stain.color_at(0, 15), stain.color_at(15, 15))
  expect often.a > seldom.a > 0.0 and often.g < seldom.g
  expect stain.color_at(15, 0).a == 0.0
}
