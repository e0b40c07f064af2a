{"month":"2026-03","is_closed":true,"closed_by":"CORA","closed_at":"2027-01-08T03:51:47.112Z","fleet":{"own":{"revenue":846.41,"fuel_cost":0.00,"expenses":8000.00,"accrued":0.00,"profit":-7153.59,"fuel_tonnes":0.000,"short_tonnes":0.000,"short_cost":0.00},"corrections":{"revenue":0.00,"fuel_cost":0.00,"expenses":0.00,"accrued":0.00,"profit":0.00,"fuel_tonnes":0.000,"short_tonnes":0.000,"short_cost":0.00},"total":{"revenue":846.41,"fuel_cost":0.00,"expenses":8000.00,"accrued":0.00,"profit":-7153.59,"fuel_tonnes":0.000,"short_tonnes":0.000,"short_cost":0.00},"has_shortfall":false},"routes":[{"route":"R","own":{"revenue":846.41,"fuel_cost":0.00,"expenses":8000.00,"accrued":0.00,"profit":-7153.59,"fuel_tonnes":0.000,"short_tonnes":0.000,"short_cost":0.00},"corrections":{"revenue":0.00,"fuel_cost":0.00,"expenses":0.00,"accrued":0.00,"profit":0.00,"fuel_tonnes":0.000,"short_tonnes":0.000,"short_cost":0.00},"total":{"revenue":846.41,"fuel_cost":0.00,"expenses":8000.00,"accrued":0.00,"profit":-7153.59,"fuel_tonnes":0.000,"short_tonnes":0.000,"short_cost":0.00},"has_shortfall":false}],"voyages":[{"voyage":"V1","ship":"A","route":"R","own":{"revenue":846.41,"fuel_cost":0.00,"expenses":8000.00,"accrued":0.00,"profit":-7153.59,"fuel_tonnes":0.000,"short_tonnes":0.000,"short_cost":0.00},"corrections":{"revenue":0.00,"fuel_cost":0.00,"expenses":0.00,"accrued":0.00,"profit":0.00,"fuel_tonnes":0.000,"short_tonnes":0.000,"short_cost":0.00},"total":{"revenue":846.41,"fuel_cost":0.00,"expenses":8000.00,"accrued":0.00,"profit":-7153.59,"fuel_tonnes":0.000,"short_tonnes":0.000,"short_cost":0.00},"has_shortfall":false}]}
