// Keeps the samples at which a wire's first edges begin.
import ./transitions { Transition }

pub type FirstEdges { wanted: Size, pub readonly samples: List<Size> = [] }

pub fn FirstEdges.new(wanted: Size) -> FirstEdges { FirstEdges { wanted } }

pub fn FirstEdges.missing(self) -> Size { @wanted - @samples.size }

pub fn FirstEdges.is_full(self) -> Bool { @samples.size == @wanted }

pub fn FirstEdges.add(edit self, next: Transition) {
  if next.is_edge() and not @is_full() { @samples.push(next.first) }
}

pub fn FirstEdges.append(edit self, later: FirstEdges) {
  @samples.extend(later.samples.first_items(@missing()))
}
