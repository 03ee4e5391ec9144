// Puts the judge's findings in the forms that the page shows.
import ./geometry { Circle, Contact }
import ./judge { Fault, Pair }
import ./layout { Layout }
import ./ring { Refusal, fewest_dancers, most_dancers }
import ./troupe { title }

// How two partners stand.
pub data Link { key pair: Pair, first: Circle, second: Circle, contact: Contact, gap: Int }

pub fn links(layout: Layout) -> List<Link> {
  claim result.size == layout.plan.partners.size
  claim every i, link in result {
    link.pair == layout.plan.partners[i]
      and link.first == layout.rings[link.pair.first].circle()
      and link.second == layout.rings[link.pair.second].circle()
      and link.contact == link.first.contact(link.second)
      and link.gap == link.first.gap(link.second)
  }

  layout.plan.partners.map(pair => {
    (first, second) = (layout.rings[pair.first].circle(), layout.rings[pair.second].circle())
    Link { pair, first, second, contact: first.contact(second), gap: first.gap(second) }
  })
}

pub fn Link.names(self) -> Text { "{title(@pair.first)} & {title(@pair.second)}" }

pub fn Link.state(self) -> Text {
  match @contact {
    :overlapping => "{-@gap} cm overlap"
    :touching => "touching"
    :apart => "{@gap} cm apart"
  }
}

pub fn is_crowded(layout: Layout, ring: Int) -> Bool {
  layout.plan.faults_of(layout.rings, ring).any(fault => fault.is_crowding())
}

// A sentence for each fault that the links don't already show.
pub fn troubles(layout: Layout) -> List<Text> {
  var sentences = List<Text>()
  for ring in 0..layout.rings.size {
    faults = layout.plan.faults_of(layout.rings, ring)
    sentences.append(faults.filter_map(fault => describe(layout.plan, fault)))
  }

  sentences
}

// A fault between two rings is found from both sides, and is told from the first.
fn describe(plan: judge.Plan, fault: Fault) -> Text? {
  match fault {
    :through_wall(ring) => "{title(ring)} runs into the houses."
    :blocked(ring, landmark) => "{title(ring)} hits {landmark_name(landmark.kind)}."
    :collision(a, b) if a < b and not plan.are_partners(a, b) => "{title(a)} bumps into {title(b)}."
    :strangers_touch(a, b) if a < b => "{title(a)} and {title(b)} touch, but aren't partners."
    :collision(_, _) | :strangers_touch(_, _) | :out_of_reach(_, _) => none
  }
}

table landmark_name(kind: judge.LandmarkKind) -> Str {
  :tower => "the tower"
  :tree  => "a tree"
  :well  => "a well"
  :stall => "a stall"
}

pub fn explain(refusal: Refusal, from: Int, to: Int) -> Text {
  match refusal {
    :same_ring => "That dancer is in {title(to)} already."
    :too_few_left =>
      "{title(from)} has nobody to spare. A ring needs at least {fewest_dancers} dancers."
    :ring_is_full => "{title(to)} is full. A ring takes at most {most_dancers} dancers."
  }
}
