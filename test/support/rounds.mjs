// Rounds as the page saves them. They're the ones of these names in site/src/rules/samples.tests.
const item = (kind, title, length, crossfade = 0) => ({ kind, title, credit: "", length, crossfade });

const tooLong = {
  question: "rescue",
  before: [item("guest", "Mina Holt", 120), item("overrun", "Overrun", 55)],
  gap: -17,
  after: [item("song", "Low Tide", 224), item("trail", "Trail", 30, 4), item("ident", "Station ident", 12)],
  crate: [item("song", "Short", 160), item("song", "Snug", 206), item("song", "Long", 216)],
};

export const afternoonRescue = {
  problem: { ...tooLong, before: tooLong.before.slice(0, 1), gap: 38 },
  is_hinted: false,
  replans: [tooLong],
  notice: 75,
};

export const songAndIdent = {
  problem: {
    question: "start",
    before: [],
    gap: 94,
    after: [item("song", "Low Tide", 224), item("ident", "Station ident", 12)],
    crate: [],
  },
  is_hinted: false,
  replans: [],
  notice: 75,
};
