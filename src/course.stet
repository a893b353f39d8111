// The courses. On each, the swimmer starts out straight at the origin, facing along the x axis.
import vectors { vec2 }
import ./current { Current }
import ./gate { Gate }

pub data Course {
  title: Text,
  advice: Text = "",
  gates: List<Gate> = [],
  currents: List<Current> = [],
  // A time to aim for, in ticks.
  par: Size = 0,
}

pub const courses: List<Course> = [
  Course {
    title: "Practice Pool",
    advice: "No gates and no hurry. Find loops that crawl, turn and slide.",
  },
  Course {
    title: "First Crawl",
    advice: "Three gates in a row. Find a loop that crawls, and keep it up.",
    gates: [upright(2.0, 0.0, 2.4), upright(4.0, 0.0, 2.4), upright(6.0, 0.0, 2.4)],
    par: 350,
  },
  Course {
    title: "Hairpin",
    advice: "Out, round and back. Move your loop toward a corner to steer.",
    gates: [
      upright(2.0, 0.0, 1.8),
      level(4.2, 1.6, 2.0),
      upright(2.0, 3.2, 1.8),
      upright(-0.5, 3.2, 1.8),
    ],
    par: 650,
  },
  Course {
    title: "Sidestep",
    advice: "The gates are right beside you. Slide there with a figure of eight.",
    gates: [level(0.0, 0.4, 1.0), level(0.0, 0.7, 1.0), level(0.0, 1.0, 1.0)],
    par: 380,
  },
  Course {
    title: "Slalom",
    advice: "Left, right, left, right. Start each turn early.",
    gates: [
      upright(2.0, 0.8, 1.1),
      upright(4.2, -0.8, 1.1),
      upright(6.4, 0.8, 1.1),
      upright(8.6, -0.8, 1.1),
    ],
    par: 700,
  },
  Course {
    title: "Crosscurrents",
    advice: "Two streams push you off your line, and twist you at their edges.",
    gates: [upright(1.5, 0.0, 1.8), upright(4.8, 0.0, 1.6), upright(8.2, 0.0, 1.6)],
    currents: [
      :stream(vec2(3.1, 0.0), vec2(0.0, -0.008), 1.4),
      :stream(vec2(6.5, 0.0), vec2(0.0, 0.008), 1.4),
    ],
    par: 650,
  },
  Course {
    title: "Stirred Jar",
    advice: "Ride the swirl once round, and then break away into still honey.",
    gates: [
      level(2.6, 2.4, 1.6),
      upright(0.0, 4.8, 1.6),
      level(-2.6, 2.4, 1.6),
      // This is out of the swirl's reach, so that drifting can't finish the course.
      upright(6.0, 0.0, 2.4),
    ],
    currents: [:eddy(vec2(0.0, 2.4), 0.005, 3.8)],
    par: 1100,
  },
]

pub fn Course.is_practice(self) -> Bool { @gates.is_empty() }

// These two make a gate from its middle and its width.
fn upright(x: F64, y: F64, width: F64) -> Gate {
  Gate.between((x, y - width / 2.0), (x, y + width / 2.0))
}

fn level(x: F64, y: F64, width: F64) -> Gate {
  Gate.between((x - width / 2.0, y), (x + width / 2.0, y))
}
