import ./blame { Cause }
import ./camera { Exposure, Shutter }
import ./helpers { at, mount, worm }
import ./ranch { Gear }
import ./shape { Grade, Judgment, Shape }

fn said(shutter: Shutter, grade: Grade, cause: Cause?) -> Text {
  gears: List<Gear> = [worm, Gear { name: "belt", period: 50.0 }]
  given = Verdict {
    exposure: Exposure { start: at(0), end: at(100), shutter },
    judgment: Judgment { shape: Shape.of([]), grade, shifting: 0s },
    cause,
  }

  verdict(Mount { ..mount("A"), gears }, given)
}

test said {
  :closed, :usable, none                   => "usable"
  :closed, :unjudged, none                 => "too few readings"
  :closed, :spoiled, some(:gear(0))        => "spoiled by a gear (worm)"
  :closed, :spoiled, some(:gear(1))        => "spoiled by a gear (belt)"
  :closed, :spoiled, some(:likely_gear(1)) => "spoiled, likely by a gear (belt)"
  :closed, :spoiled, some(:drift)          => "spoiled by drift"
  :closed, :spoiled, some(:wind)           => "spoiled by wind"
  :closed, :spoiled, some(:too_early)      => "spoiled, too early to tell why"
  :closed, :spoiled, some(:unexplained)    => "spoiled, cause unknown"
  :open, :usable, none                     => "so far usable"
  :abandoned, :usable, none                => "never ended"
}
