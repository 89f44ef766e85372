import ./opening { Kind, narrowest, widest }
import ./sketch { are_crowded }

test "a head of any kind and width stands clear of the nearest opening that's accepted beside it" {
  (kind, step) = (each(Kind.all), each(-1, 1))
  for half in narrowest / 2..=widest / 2 {
    own = Opening { kind, center: 0, half, sill: 0, spring: 20 }
    var neighbor = Opening { ..own, center: step * 2 * half }
    while are_crowded(own, neighbor) { neighbor.center += step }
    expect Head(own).feet.filter(foot => neighbor.extent().has(foot.x)) == []
  }
}
