// A drawing of the line, in the order that cases flow along it.
import ../rules/layout { Line }

// A machine with a caption has its lamp lit, and the belt is marked from `suspect` to the
// palletizer.
pub view LineMap(line: Line, captions: Map<Text, Text>, suspect: Str = "") {
  live trail = line.trail_from(suspect)
  live main_run = line.tags_on(:upstream).reversed() + [line.palletizer] + line.tags_on(:downstream)

  <figure
    class="line-map"
    class.backward={line.machine(suspect)?.side == :downstream}
    aria-label="The line"
  >
    for tag in @main_run {
      <div class="stand" class.robot={tag == line.palletizer} class.on-trail={@trail.has(tag)}>
        <div class="station" class.lit={captions.has(tag)} class.blamed={tag == suspect}>
          <Picture line={line} tag={tag}/>
          <div class="belt"></div>
          <b>{line.name_of(tag)}</b>
          <small>{captions.get(tag) else ""}</small>
        </div>
        if tag == line.palletizer {
          <div class="feeders">
            for feeder in line.tags_on(:feeder) {
              <div class="feeder" class.lit={captions.has(feeder)} class.blamed={feeder == suspect}>
                <b>{line.name_of(feeder)}</b>
                <small>{captions.get(feeder) else ""}</small>
              </div>
            }
          </div>
        }
      </div>
    }
  </figure>
}

// The layout doesn't say what each machine does, so the far half of the upstream side is drawn with
// bottles and the near half with cases.
view Picture(line: Line, tag: Str) {
  live upstream = line.tags_on(:upstream)

  <svg viewBox="0 0 80 56" aria-hidden="true">
    if tag == line.palletizer {
      <path class="case" d="M50 46h13v10H50zM63 46h13v10H63zM63 36h13v10H63zM50 24h13v10H50z"/>
      <path class="arm" d="M20 46 13 24 37 8 56.5 16"/>
      <path class="body" d="M8 56V46h24v10z"/>
      <path class="frame" d="M47 27v-6h19v6M56.5 21v-5"/>
      <circle class="body" cx="13" cy="24" r="4"/>
      <circle class="lamp" cx="37" cy="8" r="5"/>
    } else if @upstream.find(tag) is some(distance) {
      <path class="body" d="M10 56V21q0-4 4-4h52q4 0 4 4v35M17 56V27h46v29M60 17v-5"/>
      <circle class="lamp" cx="60" cy="8" r="5"/>
      if distance * 2 >= @upstream.size {
        for x in [23, 36, 49] { <path class="bottle" d="M{x} 56V42l2.5-4v-5h3v5l2.5 4v14z"/> }
      } else {
        <path class="case" d="M22 43h16v13H22zM42 43h16v13H42zM30 43v5M50 43v5"/>
      }
    } else {
      <path class="frame" d="M14 56V17h52v39M60 17v-5M23 53h34M26 53v3M40 53v3M54 53v3"/>
      <circle class="lamp" cx="60" cy="8" r="5"/>
      for y in [24, 33, 42] { <path class="case" d="M25 {y}h15v9H25zM40 {y}h15v9H40z"/> }
    }
  </svg>
}
