// The drawing of each part of a skeleton. Every piece is 200 units wide, with the spine at 0. The
// long bones stretch, so that a part is as tall as the sentence beside it.
import ./journeys { Place }

pub type Piece = skull | shoulders | ribs | spine | pelvis | legs | feet

// What a sentence is drawn as, from the top down.
pub fn pieces_at(place: Place) -> List<Piece> {
  is_region_end =
    Place { ..place, index: min(place.index + 1, place.last) }.region() != place.region()
  match place.region() {
    :head => [:skull]
    :chest => if place.index == 1 { [:shoulders, :ribs] } else { [:ribs] }

    // An opening has just one sentence for its whole trunk.
    :waist if place.index == 1 => [:shoulders, :ribs, :pelvis]
    :waist => if is_region_end { [:spine, :pelvis] } else { [:spine] }
    :knees => [:legs]
    :toe => [:legs, :feet]
  }
}

expect pieces_at(Place { index: 1, last: 2 }) == [:shoulders, :ribs, :pelvis]

expect List.filled_by(7, index => pieces_at(Place { index, last: 6 })).flatten()
  == [:skull, :shoulders, :ribs, :ribs, :spine, :spine, :pelvis, :legs, :legs, :feet]

pub view BodyPart(place: Place) {
  for piece in pieces_at(place) key piece {
    <div class="piece piece-{piece.name}">
      match piece {
        :skull => <Skull/>
        :shoulders => <Shoulders/>
        :ribs => <Ribs width={1.0 - place.depth() * 0.45}/>
        :spine => <Stretched><Vertebrae/></Stretched>
        :pelvis => <Pelvis/>
        :legs => <Legs/>
        :feet => <Feet/>
      }
    </div>
  }
}

view Stretched(children: view()) {
  <svg class="stretched" viewBox="-100 0 200 100" preserveAspectRatio="none">children()</svg>
}

view Skull() {
  <svg viewBox="-100 0 200 108">
    <path
      class="solid"
      d="M0 2C-27 2-44 19-44 42c0 13 4 19 3 26-1 8 8 11 16 12v6h50v-6c8-1 17-4 16-12-1-7 3-13 3-26C44 19 27 2 0 2Z"
    />
    <path class="solid" d="M-27 89h54c0 12-10 18-27 18s-27-6-27-18Z"/>
    <ellipse class="hollow" cx="-18" cy="49" rx="12" ry="13"/>
    <ellipse class="hollow" cx="18" cy="49" rx="12" ry="13"/>
    <path class="hollow" d="M0 59l-6 13q6 3 12 0Z"/>
    <path class="crack" d="M-15 80v16M-5 80v17M5 80v17M15 80v16M14 3l-4 10 7 5-4 8"/>
  </svg>
}

// One arm waves and the other hangs, so both reach outside the piece.
view Shoulders() {
  <svg viewBox="-100 0 200 22">
    <path class="long" d="M0 2v18M-9 12Q-30 3-52 9M9 12Q30 3 52 9"/>
    <path class="long" d="M-62 16-83 66M-84 78l4 44M62 8l26-32M90-35l-7-38"/>
    <path class="knob" d="M-60 12h0M-84 72h0M60 11h0M90-29h0"/>
    <path class="finger" d="M-80 129l-9 17M-80 129l-2 21M-80 129l5 19M-80 129l12 9"/>
    <path class="finger" d="M82-80l-13-8M82-80l-8-19M82-80l0-22M82-80l9-18"/>
  </svg>
}

// `width` is 1 at the top of the chest, and less further down.
view Ribs(width: F64) {
  <Stretched>
    <Vertebrae/>
    for y in [10, 33, 56, 79] key y {
      for side in [-1, 1] key side {
        x = F64(side) * width * (66.0 - F64((y - 40).abs()) * 0.12)
        <path class="rib" d="M{side * 12} {y}C{x * 0.6} {y - 9} {x} {y - 2} {x * 0.96} {y + 16}"/>
      }
    }
  </Stretched>
}

view Vertebrae() { <path class="vertebrae" d="M0 0V100"/> }

view Pelvis() {
  <svg viewBox="-100 0 200 62">
    for side in [-1, 1] key side {
      <g transform="scale({side} 1)">
        <path
          class="solid"
          d="M-1 16C12 16 18 2 36 1c15 0 22 11 17 23-4 9-14 12-15 21-1 11-9 16-18 16-8 0-12-7-21-7Z"
        />
        <ellipse class="hollow" cx="20" cy="46" rx="7" ry="8"/>
      </g>
    }
    <path class="hollow" d="M-15 22q15 8 30 0Q13 38 0 42-13 38-15 22Z"/>
    <path class="solid" d="M-9 2h18L6 26 0 33-6 26Z"/>
  </svg>
}

view Legs() {
  <Stretched>
    <path class="shaft" d="M-28 8V92M28 8V92"/>
    <path class="knob" d="M-33 8h0M-23 8h0M23 8h0M33 8h0M-33 92h0M-23 92h0M23 92h0M33 92h0"/>
  </Stretched>
}

view Feet() {
  <svg viewBox="-100 0 200 30">
    for side in [-1, 1] key side {
      <g transform="scale({side} 1)">
        <path class="solid" d="M22 4q8-3 15 2l8 8-5 11H22q-6-9 0-21Z"/>
        <path class="finger" d="M46 12l22 4M46 19l25 4M43 25l21 4"/>
      </g>
    }
  </svg>
}
