{"month":"2026-01","is_closed":true,"closed_by":"CORA","closed_at":"2027-01-07T22:00:20.176Z","fleet":{"own":{"revenue":500000.00,"fuel_cost":0.00,"profit":500000.00,"fuel_tonnes":0.000,"short_tonnes":0.000,"short_cost":0.00},"corrections":{"revenue":0.00,"fuel_cost":0.00,"profit":0.00,"fuel_tonnes":0.000,"short_tonnes":0.000,"short_cost":0.00},"total":{"revenue":500000.00,"fuel_cost":0.00,"profit":500000.00,"fuel_tonnes":0.000,"short_tonnes":0.000,"short_cost":0.00},"has_shortfall":false},"routes":[{"route":"R","own":{"revenue":500000.00,"fuel_cost":0.00,"profit":500000.00,"fuel_tonnes":0.000,"short_tonnes":0.000,"short_cost":0.00},"corrections":{"revenue":0.00,"fuel_cost":0.00,"profit":0.00,"fuel_tonnes":0.000,"short_tonnes":0.000,"short_cost":0.00},"total":{"revenue":500000.00,"fuel_cost":0.00,"profit":500000.00,"fuel_tonnes":0.000,"short_tonnes":0.000,"short_cost":0.00},"has_shortfall":false}],"voyages":[{"voyage":"V1","ship":"A","route":"R","own":{"revenue":500000.00,"fuel_cost":0.00,"profit":500000.00,"fuel_tonnes":0.000,"short_tonnes":0.000,"short_cost":0.00},"corrections":{"revenue":0.00,"fuel_cost":0.00,"profit":0.00,"fuel_tonnes":0.000,"short_tonnes":0.000,"short_cost":0.00},"total":{"revenue":500000.00,"fuel_cost":0.00,"profit":500000.00,"fuel_tonnes":0.000,"short_tonnes":0.000,"short_cost":0.00},"has_shortfall":false}]}
