// An instrument's pattern, which says what has to be sawn for each of its parts.
import json { Json }
import sql { Row }
import ./geometry { Point, bounds_of }
import ./wood { Species, Thickness }

pub table PartName | species: Species {
  top              | :spruce
  back             | :maple
  sides            | :maple
  neck             | :maple
}

pub PartName is Json
pub PartName is Row

// A corner of a saw line. The grain has to run along x.
pub type Corner = Point
  where 0 <= it.x <= 3000 and 0 <= it.y <= 1000, "must have x from 0 to 3000, and y from 0 to 1000"

pub type Outline = List<Corner> where 3 <= it.size <= 200, "must have 3 to 200 corners"
pub type Count = Int where 1 <= it <= 12

// `count` blanks of this shape are needed. Each has to be `thickness` thick at the outline's lowest
// y, and may thin evenly to `edge_thickness` at its highest.
pub data Part is Json {
  outline: Outline,
  thickness: Thickness,
  edge_thickness: Thickness? = none,
  count: Count,
}

// How much thinner a blank may be at its edge than at its joint.
pub fn Part.taper(self) -> Int { @thickness - (@edge_thickness else @thickness) }

pub type TopPart = Part where it.count == 2, "must have a count of 2, for its two halves"

pub data Pattern is Json { top: TopPart, back: Part, sides: Part, neck: Part }

pub fn Pattern.part(self, name: PartName) -> read Part {
  claim result == [@top, @back, @sides, @neck][Int(name)]

  match name {
    :top => @top
    :back => @back
    :sides => @sides
    :neck => @neck
  }
}

// One instrument is bigger than another if this, the length of its top, is greater.
pub fn Pattern.size(self) -> Int {
  // It's the furthest that two corners are apart along the grain, wherever the top is drawn.
  claim @top.outline.all(a => @top.outline.all(b => a.x - b.x <= result))
  claim @top.outline.any(a => @top.outline.any(b => a.x - b.x == result))

  bounds = bounds_of(@top.outline)
  bounds.right - bounds.left
}
