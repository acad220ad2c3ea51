.renamed { display: block; font-size: .6875rem; font-style: italic }
