const walker = Clump {
  planted: Step { week: 0, spot: Spot { x: 100, y: 100 } },
  steps: [
    Step { week: 30, spot: Spot { x: 400, y: 500 } },
    Step { week: 60, spot: Spot { x: 400, y: 400 } },
  ],
}

expect walker.center() == Spot { x: 400, y: 400 }
expect [-1, 29, 30, 60].map(week => walker.meters_walked(week)) == [0.0, 0.0, 5.0, 6.0]
expect [0, 10, 30, 99].map(week => walker.root_strength(week)) == [40, 60, 100, 100]
expect name(1) == "Izuba" and name(21) == "Izuba 2" and meaning(21) == "sun"
