stet 55

limits
  must be proved
