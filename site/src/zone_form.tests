import tzdata

// The form only saves a zone that's typed if one of the options has those very words as its label.
test "every zone can be saved by typing its name, with underscores or with spaces" {
  (zones, space) = (tzdata.names(), each("_", " "))
  missed = zones.filter(zone => {
    typed = zone.replace("_", space)
    not matching(zones, typed).has(Option { value: zone, label: typed })
  })

  expect missed == []
}
