stet 55

limits
  // This call can take a millisecond, so it mustn't be made for each occurrence or value.
  only src/clocks may use zone.Zone.next_change
