// Who poured some paint, or whose a card is.
pub type Owner = attendant | viewer
