{"ship":"A","aboard":[{"fact":"06648160b3a284d9259be0271c185488","tonnes":5.000,"value":2500.00}],"shortfalls":[]}
