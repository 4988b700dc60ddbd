// The sample's products as a file of orders names them, and the batches that several tests use.

pub const top = "Order,Brand,Name,Size,Packs,Needs,Substitutes\n"

pub const oil = "Casa Lina,Extra virgin olive oil,750 ml"
pub const small_oil = "Atlas,Extra virgin olive oil,250 ml"
pub const flour = "Moulin Clair,Plain flour,1 kg"
pub const half_flour = "Moulin Clair,Plain flour,500 g"
pub const tomatoes = "Casa Lina,Chopped tomatoes,400 g"
pub const spaghetti = "Basko,Spaghetti,500 g"
pub const milk = "Polder,Whole milk,1 L"
pub const half_milk = "Polder,Whole milk,500 ml"
pub const basko_milk = "Basko,Whole milk,1 L"

// Oil is sold out at Ixelles, so this takes 6 of the 12 small oil there.
pub const one_oil_order = "{top}A,{oil},2,,"

// Together these would take 17.
pub const four_oil_orders = "{top}A,{oil},2,,\nB,{oil},2,,\nC,{oil},1,,\nD,{small_oil},2,,\n"

// The batch that late orders are added to.
pub const morning = "{top}A,{oil},2,,\nB,{flour},1,,"
pub const more_for_a = "{top}a,{spaghetti},3,,"

// A spreadsheet of products that changes one price, and so is imported unasked.
pub const dearer_spaghetti = "Brand,Name,Size,Price\n{spaghetti},1.49"
