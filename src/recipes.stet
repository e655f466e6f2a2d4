// The recipe cards. Each family has its own deck of the ordinary ones, and all race for the
// specials.
import ./goods { Good }

pub table Recipe | label: Str    | points: u8 | is_special: Bool | needs: [Good] {
  eggy_bread     | "Eggy bread"  | 3          | false            | [:bread, :eggs]
  bruschetta     | "Bruschetta"  | 3          | false            | [:bread, :tomato]
  lemon_pasta    | "Lemon pasta" | 3          | false            | [:pasta, :lemon]
  slaw           | "Slaw"        | 3          | false            | [:apple, :carrot]
  custard        | "Custard"     | 3          | false            | [:eggs, :milk]
  onion_rings    | "Onion rings" | 3          | false            | [:onion, :flour]
  pancakes       | "Pancakes"    | 5          | false            | [:eggs, :flour, :milk]
  spaghetti      | "Spaghetti"   | 5          | false            | [:pasta, :tomato, :onion]
  macaroni       | "Macaroni"    | 5          | false            | [:pasta, :milk, :flour]
  apple_tart     | "Apple tart"  | 5          | false            | [:apple, :apple, :flour]
  pizza          | "Pizza"       | 5          | false            | [:flour, :tomato, :onion]
  lemon_curd     | "Lemon curd"  | 5          | false            | [:lemon, :lemon, :eggs]
  carrot_soup    | "Carrot soup" | 6          | false            | [:carrot, :carrot, :onion]
  juice          | "Juice"       | 6          | false            | [:apple, :carrot, :lemon]
  pudding        | "Pudding"     | 7          | false            | [:bread, :milk, :eggs, :apple]
  pasta_bake     | "Pasta bake"  | 7          | false            | [:pasta, :pasta, :milk, :bread]
  gazpacho       | "Gazpacho"    | 8          | false            | [:tomato, :tomato, :onion, :bread]
  pasta_salad    | "Pasta salad" | 8          | false            | [:pasta, :tomato, :carrot, :lemon]
  lasagna        | "Lasagna"     | 12         | true             | [:pasta, :tomato, :milk, :onion]
  carrot_cake    | "Carrot cake" | 12         | true             | [:carrot, :flour, :eggs, :lemon]
  quiche         | "Quiche"      | 12         | true             | [:eggs, :flour, :milk, :onion]
  minestrone     | "Minestrone"  | 12         | true             | [:pasta, :carrot, :tomato, :bread]
  strudel        | "Strudel"     | 12         | true             | [:apple, :apple, :flour, :lemon]
  charlotte      | "Charlotte"   | 12         | true             | [:apple, :bread, :lemon, :milk]
}
