import ../rules/banquets
import ./frame { life_size }

// The canvas in windows of 320 by 568, 390 by 664, 667 by 375 and 844 by 390.
const frames: List<Frame> = [
  Frame { width: 218, height: 340 },
  Frame { width: 279, height: 436 },
  Frame { width: 369, height: 236 },
  Frame { width: 478, height: 306 },
  life_size,
]

test "a banquet's labels are on the canvas, and clear of each other and of the drops' numbers" {
  (dish, frame) = (banquets.dishes[each(0..4)], frames[each(0..5)])
  drops = dish.after([]).drops + [Drop { id: 0, position: dish.pan.dropper, volume: 40 }]
  var taken = drops.map(drop => number_box(drop, frame))
  for cup in 0..dish.pan.cups.size {
    label = order_box(dish.pan, cup, frame)
    expect label.is_within(frame.upright_size()) and not taken.any(box => box.overlaps(label))
    taken.push(label)
  }
}
