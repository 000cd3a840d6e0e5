import ./fixtures { block_of, mirrored_pair, one_panel, rect, slab_with }
import ./wording { stack_numbers }

fn outcomes(block: Block, order: Order?) -> List<Text> {
  survey(block, order).map(finding => {
    word = match finding.outcome {
      :no_order => "shown"
      :fits(_, _) => "fits"
      :planned(_, _, _) | :spare(_) => panic("that's only for a plan")
      :misfit(reason) => reason.name
    }

    "{stack_numbers(finding.stack, block)} {word}"
  })
}

fn mixed_block() -> Block {
  block_of([
    slab_with([rect(1500, 0, 1510, 1800)], 1),
    slab_with([], 2),
    slab_with([], 3),
    Slab { ..slab_with([], 4), veins: :vertical },
    Slab { ..slab_with([], 6), length: 1000 },
  ])
}

test "suitable slabs come first, and each of the others has its reason" {
  expect outcomes(mixed_block(), one_panel(2000, 600))
    == ["2 fits", "3 fits", "1 flawed", "4 wrong_veins", "6 too_small"]
}

test "a slab is shown alone only if it's in no pair" {
  expect outcomes(mixed_block(), mirrored_pair(2000, 600))
    == ["2+3 fits", "1+2 flawed", "3+4 wrong_veins", "6 no_neighbour"]
}

test "with no order, each slab is just shown" {
  expect outcomes(mixed_block(), none) == ["1 shown", "2 shown", "3 shown", "4 shown", "6 shown"]
}

test "the usable stone includes both ways of laying the panel, if the veins allow" {
  block = block_of([slab_with([rect(650, 650, 3000, 1800)])])
  along_bottom = rect(50, 50, 2950, 650)
  expect survey(block, one_panel(1200, 600))[0].outcome is :fits(_, flat) and flat == [along_bottom]
  expect survey(block, one_panel(1200, 600, :either))[0].outcome is :fits(_, both)
    and both == [along_bottom, rect(50, 50, 650, 1750)]
}

test "no slab is left out" (is_in_stock: [Bool; 6], order: Order?) {
  var slabs = List<Slab>()
  for number in 0..6 {
    if is_in_stock[number] { slabs.push(slab_with([], number)) }
  }

  findings = survey(block_of(slabs), order)
  for at in 0..slabs.size {
    expect findings.any(finding => finding.stack.first == at or finding.stack.last == at)
  }
}
