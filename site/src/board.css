canvas { box-shadow: 0 8px 12px rgb(20 50 10 / 0.45) }
