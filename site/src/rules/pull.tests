import ./vector { point }

const before = Shot { size: 25, angle: 7, power: 33 }

fn pulled_by(x: F64, y: F64) -> Shot {
  Pull { pointer_id: 1, anchor: point(300, 300), hand: point(300.0 + x, 300.0 + y) }.applied_to(
    before
  )
}

expect pulled_by(-85, 0) == Shot { size: 25, angle: 0, power: 50 }
expect pulled_by(0, 34) == Shot { size: 25, angle: -90, power: 20 }
expect pulled_by(900, -900) == Shot { size: 25, angle: 135, power: 100 }
expect pulled_by(-10, 10) == before
