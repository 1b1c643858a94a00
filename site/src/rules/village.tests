expect Family.all.size == family_count
expect Family.all.filter(other => Family.quispe.is_next_to(other)) == [:rojas]
expect Family.all.filter(other => Family.varela.is_next_to(other)) == [:mamani, :choque]
expect Family.all.filter(family => family.is_on_ridge()) == [:rojas, :varela, :araya]
