// What a lead over Drabb & Sons wins at the homecoming.

pub table Prize | label: Str     | least_lead: Int {
  bronze        | "Bronze Brush" | 1
  silver        | "Silver Brush" | 4
  golden        | "Golden Brush" | 8
}

pub fn prize_for(lead: Int) -> Prize? {
  claim (result is none) == (lead < 1)
  claim (result == :bronze) == (1 <= lead <= 3)
  claim (result == :silver) == (4 <= lead <= 7)
  claim (result == :golden) == (lead >= 8)

  Prize.all.last_where(prize => lead >= prize.least_lead)
}

pub data Shortfall { prize: Prize, amount: Int }

// The next prize up, and how much more lead it needs.
pub fn shortfall(lead: Int) -> Shortfall? {
  claim (result is none) == (prize_for(lead) == :golden)

  // That much more wins it, and any less wins nothing new.
  claim if result is some(short) {
    short.amount > 0
      and prize_for(lead + short.amount) == short.prize
      and prize_for(lead) != short.prize
      and prize_for(lead + short.amount - 1) == prize_for(lead)
  }

  prize = try Prize.all.first_where(it => lead < it.least_lead)
  Shortfall { prize, amount: prize.least_lead - lead }
}
