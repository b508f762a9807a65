# Quilt Design Circle

A TCP server on which embroiderers design one kantha quilt together.
