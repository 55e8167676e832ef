# A row of reactor cells, in which fuel burns and heat spreads to the neighbors.
# The time step is too long for the hot cell, so the solver overshoots and blows up.

let cells = 8
let dt = 0.02
array fuel[cells]
array temp[cells]
array next[cells]

fn arrhenius(scale, energy, kelvin) {
  return scale * exp(-energy / (8.314 * kelvin))
}

fn net_rate(amount, kelvin) {
  let forward = arrhenius(4e6, 6e4, kelvin) * amount
  let backward = arrhenius(9e7, 9e4, kelvin) * (1 - amount)
  return forward - backward
}

fn advance() {
  for i in 1..cells - 1 {
    let burned = dt * net_rate(fuel[i], temp[i])
    fuel[i] = fuel[i] - burned
    next[i] = temp[i] + 900 * burned + dt * (temp[i - 1] - 2 * temp[i] + temp[i + 1])
  }
  for i in 1..cells - 1 { temp[i] = next[i] }
}

for i in 0..cells {
  fuel[i] = 1
  temp[i] = 300
}
temp[3] = 700

let alarms = 0
for tick in 0..500 {
  advance()
  if temp[4] > 2000 { alarms = alarms + 1 }
}

for i in 0..cells { output temp[i] }
output alarms
