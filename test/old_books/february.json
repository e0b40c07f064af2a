{"month":"2026-02","is_closed":false,"fleet":{"own":{"revenue":0.00,"fuel_cost":6500.00,"profit":-6500.00,"fuel_tonnes":15.000,"short_tonnes":0.000,"short_cost":0.00},"corrections":{"revenue":0.00,"fuel_cost":0.00,"profit":0.00,"fuel_tonnes":0.000,"short_tonnes":0.000,"short_cost":0.00},"total":{"revenue":0.00,"fuel_cost":6500.00,"profit":-6500.00,"fuel_tonnes":15.000,"short_tonnes":0.000,"short_cost":0.00},"has_shortfall":false},"routes":[{"route":"R","own":{"revenue":0.00,"fuel_cost":6500.00,"profit":-6500.00,"fuel_tonnes":15.000,"short_tonnes":0.000,"short_cost":0.00},"corrections":{"revenue":0.00,"fuel_cost":0.00,"profit":0.00,"fuel_tonnes":0.000,"short_tonnes":0.000,"short_cost":0.00},"total":{"revenue":0.00,"fuel_cost":6500.00,"profit":-6500.00,"fuel_tonnes":15.000,"short_tonnes":0.000,"short_cost":0.00},"has_shortfall":false}],"voyages":[{"voyage":"V2","ship":"A","route":"R","own":{"revenue":0.00,"fuel_cost":6500.00,"profit":-6500.00,"fuel_tonnes":15.000,"short_tonnes":0.000,"short_cost":0.00},"corrections":{"revenue":0.00,"fuel_cost":0.00,"profit":0.00,"fuel_tonnes":0.000,"short_tonnes":0.000,"short_cost":0.00},"total":{"revenue":0.00,"fuel_cost":6500.00,"profit":-6500.00,"fuel_tonnes":15.000,"short_tonnes":0.000,"short_cost":0.00},"has_shortfall":false}]}
