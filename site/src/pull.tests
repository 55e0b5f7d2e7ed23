import ./rules/plane { point }

const start = Aim { degrees: 30, power: 30, tumble: -5 }

expect pulled(start, point(-60.0, 80.0), 200.0) == Aim { degrees: 53, power: 42, tumble: -5 }
expect pulled(start, point(60.0, -80.0), 200.0) == Aim { degrees: 53, power: 42, tumble: -5 }
expect pulled(start, point(-900.0, 0.0), 200.0) == Aim { degrees: 15, power: 100, tumble: -5 }
expect pulled(start, point(0.0, 16.0), 200.0) == Aim { degrees: 80, power: 0, tumble: -5 }
expect pulled(start, point(9.0, 9.0), 200.0) is none
