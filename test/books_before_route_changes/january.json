{"month":"2026-01","is_closed":false,"fleet":{"own":{"revenue":700000.00,"fuel_cost":0.00,"expenses":0.00,"accrued":0.00,"profit":700000.00,"fuel_tonnes":0.000,"short_tonnes":0.000,"short_cost":0.00},"corrections":{"revenue":0.00,"fuel_cost":0.00,"expenses":0.00,"accrued":0.00,"profit":0.00,"fuel_tonnes":0.000,"short_tonnes":0.000,"short_cost":0.00},"total":{"revenue":700000.00,"fuel_cost":0.00,"expenses":0.00,"accrued":0.00,"profit":700000.00,"fuel_tonnes":0.000,"short_tonnes":0.000,"short_cost":0.00},"has_shortfall":false},"routes":[{"route":"SUEZ","own":{"revenue":700000.00,"fuel_cost":0.00,"expenses":0.00,"accrued":0.00,"profit":700000.00,"fuel_tonnes":0.000,"short_tonnes":0.000,"short_cost":0.00},"corrections":{"revenue":0.00,"fuel_cost":0.00,"expenses":0.00,"accrued":0.00,"profit":0.00,"fuel_tonnes":0.000,"short_tonnes":0.000,"short_cost":0.00},"total":{"revenue":700000.00,"fuel_cost":0.00,"expenses":0.00,"accrued":0.00,"profit":700000.00,"fuel_tonnes":0.000,"short_tonnes":0.000,"short_cost":0.00},"has_shortfall":false}],"voyages":[{"voyage":"V1","ship":"A","route":"SUEZ","own":{"revenue":500000.00,"fuel_cost":0.00,"expenses":0.00,"accrued":0.00,"profit":500000.00,"fuel_tonnes":0.000,"short_tonnes":0.000,"short_cost":0.00},"corrections":{"revenue":0.00,"fuel_cost":0.00,"expenses":0.00,"accrued":0.00,"profit":0.00,"fuel_tonnes":0.000,"short_tonnes":0.000,"short_cost":0.00},"total":{"revenue":500000.00,"fuel_cost":0.00,"expenses":0.00,"accrued":0.00,"profit":500000.00,"fuel_tonnes":0.000,"short_tonnes":0.000,"short_cost":0.00},"has_shortfall":false},{"voyage":"V2","ship":"A","route":"SUEZ","own":{"revenue":200000.00,"fuel_cost":0.00,"expenses":0.00,"accrued":0.00,"profit":200000.00,"fuel_tonnes":0.000,"short_tonnes":0.000,"short_cost":0.00},"corrections":{"revenue":0.00,"fuel_cost":0.00,"expenses":0.00,"accrued":0.00,"profit":0.00,"fuel_tonnes":0.000,"short_tonnes":0.000,"short_cost":0.00},"total":{"revenue":200000.00,"fuel_cost":0.00,"expenses":0.00,"accrued":0.00,"profit":200000.00,"fuel_tonnes":0.000,"short_tonnes":0.000,"short_cost":0.00},"has_shortfall":false}]}
