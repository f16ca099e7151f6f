import ../grid { Place }
import ../helpers/pieces { archipelago }
import ../helpers/stirring { world_at }
import ../twists

// Where a cell of an island is drawn once its ornament has landed on a stand.
pub fn point_on_stand(ornament: Ornament, stand: Int, place: Place) -> Vec2 {
  jewel = Jewel.of(Ornament { ..ornament, age: 60.0 }, stand)
  jewel.at + (twists.point_of(place) - jewel.curve.center) * jewel.scale
}

test "each stand draws every cell of its island in that cell's paint, and within the stand" {
  var world = world_at(archipelago, :stirs(10))
  islands = world.run.islands[..9].list()
  for island in islands { world.keep(island.id) }
  world.replace_ornament(0)
  world.step(60.0)

  pixels = pixels_of(world.shelf.ornaments)
  for stand, standing in world.shelf.ornaments {
    ornament = standing else panic("a stand is free")
    (island, jewel) = (islands[if stand == 0 { 8 } else { stand }], Jewel.of(ornament, stand))
    var drawn = 0
    for place in grid.disc(island.shore.center, 110) {
      at = point_on_stand(ornament, stand, place)
      if jewel.beyond(at) >= 0.0 { continue }
      texel = jewel.uv_at(at) * vec2(F32(cast_width), F32(cast_width * stand_count))
      pixel = pixels[texel.y.to_int_clamped() * cast_width + texel.x.to_int_clamped()]
      expect pixel == world.paint[world.run.tray.cells[place]]
      expect (at - shelf.center_of(stand)).length() < shelf.stand_radius
      drawn += 1
    }

    expect (drawn - island.shore.area()).abs() < 100
  }
}
