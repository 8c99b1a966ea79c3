// A picture of the valley after a storm, with everything that the deputy could notice in it.
import ../rules/game { LetterNumber }
import ../rules/storm { Fact, Storm }
import ./crises { Crisis, describe_crisis }
import ./curtains { Curtains }
import ./figures {
  Goose, Inspector, Iris, Kite, Landlord, Newlyweds, Painter, Signpost, SoupPot, VioletJar,
}
import ./landscape { FarHills, Light, Sky, Valley }
import ./rainbow { Ladder, Orders, Rainbow }

// With a `letter`, it shows that letter's crisis too.
pub view Scene(
  storm: Storm,
  orders: Orders,
  is_staged: Bool = false,
  letter: LetterNumber? = none,
) {
  aside = letter.map(it => ", while {describe_crisis(it)}") else ""
  center = if orders.favors_payer == true { 232 } else { 566 }

  <svg
    class="scene sky-{light(orders).name}"
    viewBox="0 0 800 420"
    role="img"
    aria-label="{describe(orders, storm)}{aside}"
  >
    <Sky light={light(orders)}/>
    <FarHills/>
    if orders.favors_payer is not none {
      <g class="rainbow" transform="translate({center} 332)">
        <Rainbow storm={storm} orders={orders}/>
      </g>
    }
    <Valley is_flooded={storm.flood}/>
    if letter is some(number) {
      <Crisis letter={number} is_mirrored={orders.favors_payer == true}/>
    }
    if orders.favors_payer is not none {
      <g transform="translate({center} 332)">
        <Ladder/>
        if orders.works_late != false {
          <g transform="translate(125 -120)">
            <Painter cap="#55b76b" skin="#eab68f" is_tired={storm.tired_crew}/>
          </g>
        }
      </g>
    }
    <Crew storm={storm} is_at_supper={orders.works_late == false}/>
    <Onlookers storm={storm}/>
    if is_staged { <Curtains/> }
  </svg>
}

view Crew(storm: Storm, is_at_supper: Bool) {
  is_tired = storm.tired_crew

  <g class.fact-low_violet={storm.low_violet}>
    <At x={340}><VioletJar is_low={storm.low_violet}/></At>
  </g>
  <g class.fact-tired_crew={is_tired}>
    <At x={398}><Painter cap="#e5484d" skin="#f3c9a5" is_tired={is_tired}/></At>
    <At x={484}><Painter cap="#3f9be0" skin="#a9714b" is_tired={is_tired}/></At>
  </g>
  if is_at_supper { <g class="soup"><At x={438}><SoupPot/></At></g> }
  <At x={630}><Iris/></At>
}

view Onlookers(storm: Storm) {
  <g class="weekday"><At x={70}><Signpost words={storm.day.label}/></At></g>
  if storm.rent_due { <g class="fact-rent_due"><At x={152}><Landlord/></At></g> }
  if storm.wedding { <g class="fact-wedding"><At x={252}><Newlyweds/></At></g> }
  if storm.kite { <g class="fact-kite"><At x={782}><Kite/></At></g> }
  if storm.inspector {
    <g class="fact-inspector"><At x={755}><Inspector/></At></g>
  }
  if storm.goose { <g class="fact-goose"><At x={566}><Goose/></At></g> }
}

// Stands a figure on the near meadow.
view At(x: Int, children: view()) {
  <g transform="translate({x} 411) scale(1.2)">children()</g>
}

fn light(orders: Orders) -> Light {
  if orders.favors_payer is none { return :overcast }
  if orders.works_late == true { :dusk } else { :clear }
}

// The picture in words, for its caption and for someone who can't see it.
pub fn describe(orders: Orders, storm: Storm) -> Text {
  favors_payer = orders.favors_payer else return "The valley, with no rainbow yet"
  town = if favors_payer { "Upper Gilding" } else { "Little Sopping" }
  skimps = orders.skimps else return "A chalk outline over {town}"
  shape = match orders.works_late {
    some(true) if storm.tired_crew => "A wobbly rainbow"
    some(true) => "A whole rainbow"
    else => "An unfinished rainbow"
  }

  "{shape} over {town}, with {if skimps { "a thread" } else { "plenty" }} of violet"
}
