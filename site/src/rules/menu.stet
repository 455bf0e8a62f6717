// What the kitchen cooks, each dish's figures, and the three answers that a cook can give.
import json { Json }

// Each dish has an oven or a fryer to itself.
pub table Dish | title: Str | appliance: Str {
  pies         | "Pies"     | "Oven"
  wings        | "Wings"    | "Wing fryer"
  chips        | "Chips"    | "Chip fryer"
}

pub type Pounds = Decimal(2)

pub type CookMinutes = Int where 3 <= it <= 30
pub type HoldMinutes = Int where 5 <= it <= 60
pub type FullBatch = Int where 10 <= it <= 120 and it % 2 == 0
pub type PortionMoney = Pounds where 0.10 <= it <= 20
pub type UsualOrders = Int where 50 <= it <= 600

// One dish's figures. The cost and the price are for a portion, and the orders for a whole match.
pub data Figures {
  cook_minutes: CookMinutes,
  hold_minutes: HoldMinutes,
  full_batch: FullBatch,
  cost: PortionMoney,
  price: PortionMoney,
  usual_orders: UsualOrders,
} where cost < price

Figures is Json

// A whole kitchen's figures, which in the code are always called a menu.
pub data Menu { pies: Figures, wings: Figures, chips: Figures }
pub Menu is Json

pub fn Menu.figures(self, dish: Dish) -> Figures {
  match dish {
    :pies => @pies
    :wings => @wings
    :chips => @chips
  }
}

pub const standard_menu = Menu {
  pies: Figures {
    cook_minutes: 14,
    hold_minutes: 26,
    full_batch: 60,
    cost: 3,
    price: 6,
    usual_orders: 210,
  },
  wings: Figures {
    cook_minutes: 9,
    hold_minutes: 16,
    full_batch: 44,
    cost: 3,
    price: 7,
    usual_orders: 160,
  },
  chips: Figures {
    cook_minutes: 6,
    hold_minutes: 10,
    full_batch: 60,
    cost: 2,
    price: 5,
    usual_orders: 230,
  },
}

// What the kitchen gains by cooking and selling one more portion.
pub fn Figures.margin(self) -> Pounds { @price - @cost }

pub table Answer | title: Str {
  full           | "Full"
  half           | "Half"
  wait           | "Wait"
}

pub fn Figures.portions(self, answer: Answer) -> Size {
  match answer {
    :full => @full_batch
    :half => @full_batch / 2
    :wait => 0
  }
}

claim every figures: Figures {
  figures.portions(:full) == figures.full_batch and figures.portions(:wait) == 0
}

claim every figures: Figures {
  figures.portions(:half) * 2 == figures.portions(:full) and figures.margin() > 0
}
