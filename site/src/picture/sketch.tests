import shading { Camera2d }

// The color of the last shape that covers a point, so that a sketch can be read without a GPU.
pub fn color_on(sketch: Sketch, at: Vec2) -> Rgb? {
  sharp = View { camera: Camera2d { top_left: Vec2.zero(), size: vec2(1, 1) }, pixel: 0.001 }
  top = try sketch.shapes.last_where(shape => {
    offset = at - shape.center
    shape.color_at(vec2(offset.dot(shape.axis), offset.dot(shape.axis.perpendicular())), sharp).a
      > 0.5
  })

  top.color.rgb()
}

// The middle of each shape that isn't wholly clear.
pub fn visible_places(sketch: Sketch) -> List<Vec2> {
  sketch.shapes.filter(shape => shape.color.a > 0).map(shape => shape.center)
}
