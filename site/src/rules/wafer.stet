// A test wafer's five readings, and the figures that are charted from them.

// A length in nanometers. Every figure is rounded to these two places before it's judged, so anyone
// can check a warning against the numbers on the screen.
pub type Nm = Decimal(2)

// The upper bound is a tenth of a millimeter, which is far more than any thin film.
pub type Thickness = Nm where 0 < it <= 100_000

// The spots are in the order that they're entered, and are seen with the notch at the bottom.
pub type Spot = center | top | right | bottom | left

pub data Wafer {
  center: Thickness,
  top: Thickness,
  right: Thickness,
  bottom: Thickness,
  left: Thickness,
}

// The two figures that have a control chart.
pub type Measure = average | spread

pub fn read_thickness(text: Str) -> Thickness? { Thickness.of(try Nm.read(text.trim())) }

// Reads one text for each spot, in the order of `Spot.all`.
pub fn Wafer.read(texts: [Text]) -> Wafer? {
  [center, top, right, bottom, left] = texts else return none
  Wafer {
    center: try read_thickness(center),
    top: try read_thickness(top),
    right: try read_thickness(right),
    bottom: try read_thickness(bottom),
    left: try read_thickness(left),
  }
}

pub fn Wafer.at(self, spot: Spot) -> Thickness {
  match spot {
    :center => @center
    :top => @top
    :right => @right
    :bottom => @bottom
    :left => @left
  }
}

pub fn Wafer.average(self) -> Nm {
  claim (result * 5 - (@center + @top + @right + @bottom + @left)).abs() <= 0.02

  (@center + @top + @right + @bottom + @left).div(5, :half_even)
}

// The thickest reading less the thinnest.
pub fn Wafer.spread(self) -> Nm {
  claim every a: Spot {
    every b: Spot { @at(a) - @at(b) <= result }
  }

  claim any a: Spot {
    any b: Spot { @at(a) - @at(b) == result }
  }

  thickest = max(@center, max(max(@top, @bottom), max(@left, @right)))
  thinnest = min(@center, min(min(@top, @bottom), min(@left, @right)))
  thickest - thinnest
}

// The average of the four outer spots.
pub fn Wafer.edge(self) -> Nm {
  claim (result * 4 - (@top + @right + @bottom + @left)).abs() <= 0.02

  (@top + @right + @bottom + @left).div(4, :half_even)
}

pub fn Wafer.value(self, measure: Measure) -> Nm {
  match measure {
    :average => @average()
    :spread => @spread()
  }
}

// Finds a reading that's over a quarter away from the middle one, which is more likely to be a slip
// of the finger than a real film.
pub fn Wafer.likely_typo(self) -> Spot? {
  middle = Spot.all.map(spot => @at(spot)).sorted()[2]
  Spot.all.first_where(spot => (@at(spot) - middle).abs() * 4 > middle)
}
