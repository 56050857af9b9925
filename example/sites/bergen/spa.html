<h1>Our spa</h1>
