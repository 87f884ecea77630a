// Forms as the page saves them.
export const week = ["monday", "tuesday", "wednesday", "thursday", "friday"];

// Unless it's changed, this is a Fox with Monday morning, who is dropped off on time.
export const child = (id, name, changes = {}) => ({
  id,
  name,
  born: "2018-06-01",
  answers: { given: ["yes", "yes", "yes", "yes", "no", "no"] },
  booked: [["monday", "morning"]],
  drop_off: "on_time",
  ...changes,
});

export const adult = (id, name, changes = {}) => ({
  id,
  name,
  phone: `555 01${id}`,
  free: [{ days: week, from: 8 * 60, to: 17 * 60 }],
  ...changes,
});

// Unless they say otherwise, every adult is approved for every child.
export const familyOf = (children, adults) => ({
  week: "2027-03-08",
  children,
  adults: adults.map(it => ({ approved_for: children.map(({ id }) => id), ...it })),
  next_id: 100,
});
