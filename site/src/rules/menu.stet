// What the kitchen cooks, and the three answers that a cook can give.

pub type Pounds = Decimal(2)

// Each dish has an oven or a fryer to itself. A price and a cost are for one portion.
pub table Dish | title: Str | appliance: Str | cook_minutes: Size | hold_minutes: Size
    | full_batch: Size | price: Pounds | cost: Pounds {
  pies  | "Pies"  | "Oven"       | 14 | 26 | 60 | 6 | 3
  wings | "Wings" | "Wing fryer" | 9  | 16 | 44 | 7 | 3
  chips | "Chips" | "Chip fryer" | 6  | 10 | 60 | 5 | 2
}

// What the kitchen gains by cooking and selling one more portion.
pub fn Dish.margin(self) -> Pounds { @price - @cost }

pub table Answer | title: Str {
  full           | "Full"
  half           | "Half"
  wait           | "Wait"
}

pub fn Dish.portions(self, answer: Answer) -> Size {
  match answer {
    :full => @full_batch
    :half => @full_batch / 2
    :wait => 0
  }
}

claim every dish: Dish {
  dish.portions(:full) == dish.full_batch and dish.portions(:wait) == 0
}

claim every dish: Dish {
  dish.portions(:half) * 2 == dish.portions(:full) and dish.margin() > 0
}
