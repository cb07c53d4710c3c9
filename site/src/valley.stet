// The whole world, which moves on a month at a time.
import shading { Vec2 }
import ./flow { Currents }
import ./ice { Ice }
import ./terrain { Land }
import ./weather { Weather }

pub const storm_radius: F32 = 9

pub type Valley {
  pub readonly lands: List<Land>,
  pub readonly ice: Ice,
  pub readonly currents: Currents,
  pub readonly weather: Weather,
  pub readonly month: Int = 0,
}

// A valley in which no snow has fallen yet.
pub fn Valley.new() -> Valley {
  lands = terrain.survey()
  Valley {
    ice: Ice(lands.map(land => (land.altitude * 1000).to_int_clamped())),
    currents: Currents(),
    weather: Weather(lands),
    lands,
  }
}

// A valley whose glacier has had time to grow.
pub fn Valley.with_history() -> Valley {
  var valley = Valley()
  for _ in 0..1500 { valley.pass_month(0.0) }
  valley
}

pub fn Valley.paint_snow(edit self, place: Vec2, strength: F64) {
  @weather.paint(place, storm_radius, strength)
}

pub fn Valley.pass_month(edit self, warmth: F64) {
  @month += 1
  @currents.run(edit @ice)
  @weather.pass_month(edit @ice, warmth)
}
