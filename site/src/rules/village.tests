expect Family.all.size == family_count
expect Family.quispe.neighbors() == [:rojas]
expect Family.varela.neighbors() == [:mamani, :choque]
expect Family.all.filter(family => family.is_on_ridge()) == [:rojas, :varela, :araya]
